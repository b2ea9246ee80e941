// A few lines that tell a listener what to expect, and when.
import ./contest { Contest }
import ./shape { Act, Shape, percent }
import ./wav

pub fn describe(contest: Contest) -> Text {
  blow_count = contest.blows().size
  [
    act_line(contest.climb, "The drummers trade bars"),
    act_line(contest.roll, "A furious roll from the right"),
    act_line(contest.comeback, "The left drummer fights back"),
    "{clock(contest.lap_start)}  The teaspoon's victory lap",
    "The mug wins{margin(contest.comeback.end)}, after {blow_count.with_commas()} blows.",
  ].join("\n")
}

fn act_line(act: Act, title: Str) -> Text {
  start = clock(act.blows[0].stroke.frame)
  "{start}  {title}, from {act.start / percent}% mug to {act.end / percent}%"
}

fn margin(mug: Shape) -> Str {
  lead = mug - contest.mug_line
  if lead < 5 * percent { " by a crumb" } else if lead > 20 * percent { " easily" } else { "" }
}

fn clock(frame: Int) -> Text {
  seconds = frame / wav.frames_per_second
  "{seconds / 60}:{(seconds % 60).zero_pad(2)}"
}
