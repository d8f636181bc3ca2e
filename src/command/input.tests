// How the options and the chart are read, and how mistakes in them are refused.
import server/scenarios { CommandResult, run_command }
import ../main { ask, refusal, with_java, with_tool }
import ../samples

test "only the last of a repeated option counts" with scenarios {
  options = "--today 11May --group Java --rooms 3 --arrive 13May --depart 17May --one-floor"
  with_tool(() => {
    expect ask(samples.season, "{options} --rooms 2") == CommandResult { stdout: with_java }
  })
}

test "a month is the same month whatever its spacing or invisible marks" with scenarios {
  text =
    "room|8 Dhu\u{a0}Hijja\u{200f}|\u{200e}9 Dhu Hijja|\nfloor 1\n101 |           |           |"
  options = "--today '8 Dhu Hijja' --arrive '8 Dhu  Hijja' --depart '9 Dhu Hijja'"
  with_tool(() => {
    expect ask(text, "--group Java --rooms 1 {options}").exit_code == 0
  })
}

test "dates that don't suit the chart are refused" with scenarios {
  options = "--today 11May --group Java --rooms 1"
  with_tool(() => {
    expect ask(samples.season, "{options} --arrive 10May --depart 12May")
      == refusal("--arrive is before --today")
    expect ask(samples.season, "{options} --arrive 12May --depart 12May")
      == refusal("--depart has to be after --arrive")
    expect ask(samples.season, "{options} --arrive 12May --depart 18May")
      == refusal("--depart 18May isn't a date on the chart, which runs from 10 May to 17 May")
  })
}

test "a name that couldn't be read back is refused" with scenarios {
  options = "--today 11May --rooms 1 --arrive 12May --depart 13May"
  with_tool(() => {
    expect ask(samples.season, "{options} --group KANO")
      == refusal("the chart already has a group named KANO")
    for name in ["' '", "'a]b'", "'No#1'", "'a\nb'"] {
      expect ask(samples.season, "{options} --group {name}")
        == refusal(`--group needs a name, without any of [ ] { } | = #`)
    }
  })
}

test "a chart that can't be read is refused" with scenarios {
  options = "--today 11May --group Java --rooms 1 --arrive 12May --depart 13May"
  with_tool(() => {
    expect run_command("x {options}") == refusal("\"x\": no such file or folder")
    expect run_command("- {options}", input: [0xff]) == refusal("the chart isn't UTF-8")
    expect ask("", options) == refusal("there's no row of dates")
    expect ask(samples.season.replace("102", "101"), options)
      == refusal("line 5: room 101 is on the chart twice")
  })
}

test "a chart that gives a room to two stays on one night is refused" with scenarios {
  heading = "room|   10 May   |   11 May   |\nfloor 1\n"
  flaw = "two bars run off the same edge of the chart, so they share a night"
  options = "--today 10May --group Java --rooms 1 --arrive 10May --depart 11May"
  with_tool(() => {
    expect ask(heading + "101 |[A][B]      |            |", options)
      == refusal("line 3: room 101, 10 May: {flaw}")
    expect ask(heading + "101 |            |      [A][B]|", options)
      == refusal("line 3: room 101, 11 May: {flaw}")
  })
}
