// How the options and the chart are read, and how mistakes in them are refused.
import server/scenarios { CommandResult, run_command }
import ../main { ask, refusal, with_java, with_tool }
import ../samples

test "only the last of a repeated option counts" with scenarios {
  options = "--today 11May --group Java --rooms 3 --arrive 13May --depart 17May --one-floor"
  with_tool(() => {
    expect ask(samples.season, "{options} --rooms 2") == CommandResult { stdout: with_java }
  })
}

test "a repeated --rooms can make a group too large for any floor" with scenarios {
  text = """
    room |10 May|11 May|12 May|
    floor 1
    101  |      |      |      |
    102  |      |      |      |
    floor 2
    201  |      |      |      |
    202  |      |      |      |

    """
  stdout = """
    Java doesn't fit: no floor has 3 rooms.
    These nights are the most crowded.
      night of  free  wanted
      10 May       4       3
      11 May       4       3

    """
  options = "--today '10 May' --group Java --rooms 1 --arrive '10 May' --depart '12 May'"
  with_tool(() => {
    expect ask(text, "{options} --one-floor --rooms 3") == CommandResult { exit_code: 1, stdout }
  })
}

test "a month may end on its 29th, and a date may be typed in any case, with or without a space"
    with scenarios {
  text = """
    room |29 Qada|1 Hijja|2 Hijja|
    floor 1
    101  |   [Ali###]    |       |
    102  |       |   [Omar==]    |

    """
  stdout = """
    room |29 Qada|1 Hijja|2 Hijja|
    floor 1
    101  |   [Ali###][Omar==]    |
    102  |   \{Java==========}    |
    > Java fits, 29 Qada to 2 Hijja, in room 102.
    > 1 move, the fewest possible:
    >   102 -> 101  1 Hijja to 2 Hijja  Omar

    """
  options = "--today 29Qada --group Java --rooms 1 --arrive '29 qada' --depart 2Hijja"
  with_tool(() => { expect ask(text, options) == CommandResult { stdout } })
}

test "a month is the same month whatever its spacing or invisible marks" with scenarios {
  text =
    "room|8 Dhu\u{a0}Hijja\u{200f}|\u{200e}9 Dhu Hijja|\nfloor 1\n101 |           |           |"
  options = "--today '8 Dhu Hijja' --arrive '8 Dhu  Hijja' --depart '9 Dhu Hijja'"
  with_tool(() => {
    expect ask(text, "--group Java --rooms 1 {options}").exit_code == 0
  })
}

test "dates that don't suit the chart are refused" with scenarios {
  options = "--today 11May --group Java --rooms 1"
  with_tool(() => {
    expect ask(samples.season, "{options} --arrive 10May --depart 12May")
      == refusal("--arrive is before --today")
    expect ask(samples.season, "{options} --arrive 12May --depart 12May")
      == refusal("--depart has to be after --arrive")
    expect ask(samples.season, "{options} --arrive 12May --depart 18May")
      == refusal("--depart 18May isn't a date on the chart, which runs from 10 May to 17 May")
  })
}

test "a name that couldn't be read back is refused" with scenarios {
  options = "--today 11May --rooms 1 --arrive 12May --depart 13May"
  with_tool(() => {
    expect ask(samples.season, "{options} --group KANO")
      == refusal("the chart already has a group named KANO")
    for name in ["' '", "'a]b'", "'No#1'", "'a\nb'"] {
      expect ask(samples.season, "{options} --group {name}")
        == refusal(`--group needs a name, without any of [ ] { } | = #`)
    }
  })
}

test "a chart that can't be read is refused" with scenarios {
  options = "--today 11May --group Java --rooms 1 --arrive 12May --depart 13May"
  with_tool(() => {
    expect run_command("x {options}") == refusal("\"x\": no such file or folder")
    expect run_command("- {options}", input: [0xff]) == refusal("the chart isn't UTF-8")
    expect ask("", options) == refusal("there's no row of dates")
    expect ask(samples.season.replace("102", "101"), options)
      == refusal("line 5: room 101 is on the chart twice")
  })
}

test "a chart that gives a room to two stays on one night is refused" with scenarios {
  heading = "room|   10 May   |   11 May   |\nfloor 1\n"
  flaw = "two bars run off the same edge of the chart, so they share a night"
  options = "--today 10May --group Java --rooms 1 --arrive 10May --depart 11May"
  with_tool(() => {
    expect ask(heading + "101 |[A][B]      |            |", options)
      == refusal("line 3: room 101, 10 May: {flaw}")
    expect ask(heading + "101 |            |      [A][B]|", options)
      == refusal("line 3: room 101, 11 May: {flaw}")
  })
}

test "a group on two floors can't be marked, and still owns its name" with scenarios {
  text = """
    room |10 May|11 May|12 May|
    floor 1
    101  |   \{Kano========}   |
    floor 2
    201  |   \{Kano========}   |
    202  |      |      |      |

    """
  options = "--today '10 May' --rooms 1 --arrive '10 May' --depart '12 May'"
  with_tool(() => {
    expect ask(text + "one floor: \{Kano}\n", "{options} --group Java")
      == refusal("Kano is marked for one floor, but is on several")
    expect ask(text, "{options} --group KANO")
      == refusal("the chart already has a group named KANO")
  })
}
