// A few lines that tell a listener what to expect, and when.
import ./contest { Contest }
import ./shape { Chain, Shape, percent }
import ./wav

pub fn describe(contest: Contest) -> Text {
  blow_count = contest.blows().size
  [
    part_line(contest.climb, "The drummers trade bars"),
    part_line(contest.roll, "A furious roll from the right"),
    part_line(contest.comeback, "The left drummer fights back"),
    "{clock(contest.lap_start)}  The teaspoon's victory lap",
    "The mug wins{margin(contest.comeback.end)}, after {blow_count.with_commas()} blows.",
  ].join("\n")
}

fn part_line(chain: Chain, title: Str) -> Text {
  start = clock(chain.blows[0].stroke.frame)
  "{start}  {title}, from {chain.start / percent}% mug to {chain.end / percent}%"
}

fn margin(mug: Shape) -> Str {
  lead = mug - contest.mug_line
  if lead < 5 * percent { " by a crumb" } else if lead > 20 * percent { " easily" } else { "" }
}

fn clock(frame: Int) -> Text {
  seconds = frame / wav.frames_per_second
  "{seconds / 60}:{(seconds % 60).zero_pad(2)}"
}
