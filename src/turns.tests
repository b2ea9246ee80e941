// What the drummers play in each turn, by the score that the command writes.
import server/scenarios { read_file_bytes, run_command }
import ./gathering { Row }
import ./main { run_with_score, with_tool }

fn in_turn(turn: Int, rows: [Row]) -> List<Row> { rows.filter(row => row.turn == "{turn}") }

test "the left drummer opens with my bar, and the right one answers with it" with scenarios {
  with_tool(() => {
    rows = run_with_score("--rhythm 'B..s ..B. ..r. S...' -t 120 -l 30", "wins")
    expect in_turn(1, rows).map(row => row.without_mug()) == [
      "0.500,climb,1,left,belly,accent",
      "0.875,climb,1,left,side,tap",
      "1.250,climb,1,left,belly,accent",
      "1.750,climb,1,left,rim,tap",
      "2.000,climb,1,left,side,accent",
    ]

    for echo in [
      "2.500,climb,2,right,belly,accent",
      "2.875,climb,2,right,side,tap",
      "3.250,climb,2,right,belly,accent",
      "3.750,climb,2,right,rim,tap",
      "4.000,climb,2,right,side,accent",
    ] {
      expect rows.any(row => row.without_mug() == echo)
    }

    last = rows[rows.size - 1]
    expect last.without_mug().ends_with(",left,belly,slam") and last.mug == "84.500"
  })
}

test "triplets fit the shortest contest, against the most stubborn doughnut" with scenarios {
  with_tool(() => {
    rows = run_with_score("--rhythm 'B.s|.sr|.s.|s.r' -t 100 -l 28 -s 10", "crumb")
    expect in_turn(1, rows).map(row => row.seconds)
      == ["0.500", "0.900", "1.300", "1.500", "1.900", "2.300", "2.700"]
    expect rows.last()?.mug == "71.000"
  })
}

test "one late note is enough of a rhythm" with scenarios {
  with_tool(() => {
    rows = run_with_score("--rhythm .......r........ -t 148 -l 20 -s 0", "easily")
    expect in_turn(1, rows).map(row => row.without_mug()) == ["1.209,climb,1,left,rim,tap"]

    after_roll = in_turn(7, rows)
    expect rows.first_where(row => row.part == "comeback") == after_roll[0]
    expect after_roll.size == 1 and after_roll[0].spot == "rim" and after_roll[0].force == "slam"
    expect rows.last()?.mug == "98.000"
  })
}

test "sixteen accents can be played at the fastest tempo" with scenarios {
  with_tool(() => {
    outcome = run_command("--rhythm 'BBBB BBBB BBBB BBBB' -t 1000 -l 20")
    expect outcome.exit_code == 0 and outcome.stdout == "" and outcome.stderr.contains("wins")
    expect read_file_bytes("duel.wav")?.size == 44 + 20 * 44_100 * 4
  })
}

test "the answer under the roll's ring is still the left drummer's" with scenarios {
  with_tool(() => {
    rows = run_with_score("-t 94.4 -l 29 -s 7 --seed 956360 --rhythm 'S... .... .... ....'", "452")
    expect in_turn(7, rows).map(row => "{row.without_mug()},{row.mug}")
      == ["17.025,comeback,7,left,side,slam,43.000"]
  })
}

test "without a rhythm, the roll can make it eight turns from motif to motif" with scenarios {
  with_tool(() => {
    rows = run_with_score("-l 30", "369")
    roll = rows.filter(row => row.part == "roll")
    expect roll.size > 0 and roll == in_turn(8, rows)
    motif = in_turn(9, rows)
    expect motif.size > 0 and motif.all(row => row.force == "slam")
  })
}
