// These tests run the real main on a simulated machine. This file has the helpers and the main job,
// and command/ has a file for each other subject.
import server/scenarios { CommandResult, run_command }
import ./samples

pub fn with_tool(scene: fn()) {
  scenarios.run(main, autostart: false, files: [("season.txt", samples.season)], scene)
}

// Runs the command with a chart as its standard input, and just these options.
pub fn ask(chart_text: Str, options: Str) -> CommandResult {
  run_command("- {options}", input: chart_text)
}

pub fn refusal(message: Str) -> CommandResult {
  CommandResult { exit_code: 2, stderr: "untangle: {message}\n" }
}

// The answer when no night is short but no plan exists. `nights` is its table of crowded nights.
pub fn blocked(group: Str, nights: Str) -> CommandResult {
  stdout = "{group} doesn't fit: each night has enough free rooms, but stays that can't move\n"
    + "or groups that keep to one floor leave no way to join them up.\n"
    + "These nights are the most crowded.\n"
    + nights.lines().map(line => "  {line}\n").join("")
  CommandResult { exit_code: 1, stdout }
}

const with_java = """
  # Dar al-Safa, east wing
  room |10 May|11 May|12 May|13 May|14 May|15 May|16 May|17 May|
  floor 1
  101  |[Amin###########]   |      |   \{Kano===============}   |
  102  |      |   [Yusuf=======][Idris==============]   |      |
  103  |   [Fatima####################]\{Kano===============}   |
  floor 2
  201  |   \{Izmir#######}   |   \{Java======================}   |
  202  |   \{Izmir#######}   |      |      |   [Zainab=========]|
  203  |      |   [Bilal=======]\{Java======================}   |
  one floor: \{Kano} \{Java}
  > Java fits, 13 May to 17 May, in rooms 201, 203.
  > 2 moves, the fewest possible:
  >   201 -> 102  13 May to 16 May  Idris
  >   102 -> 103  14 May to 17 May  \{Kano}

  """

test "a group that fits gets a redrawn chart and a list of moves" with scenarios {
  options = "--today 11May --group Java --rooms 2 --arrive 13May --depart 17May --one-floor"
  with_tool(() => {
    expect run_command("season.txt {options}") == CommandResult { stdout: with_java }
  })
}

test "one run's output is the next one's chart" with scenarios {
  with_tool(() => {
    answer = ask(with_java, "--today 11May --group Fez --rooms 1 --arrive 12May --depart 15May")
    expect answer.exit_code == 0
    expect answer.stdout.contains(`202  |   {Izmir#######}{Fez================}[Zainab=========]|`)
    expect answer.stdout.lines().last_items(3) == [
      `one floor: {Kano} {Java}`,
      "> Fez fits, 12 May to 15 May, in room 202.",
      "> Nobody has to move.",
    ]
  })
}

test "a group that's too large is shown the crowded nights" with scenarios {
  stdout = """
    Java doesn't fit: too few rooms are free on these nights.
      night of  free  wanted
      11 May       0       3
      15 May       2       3

    """
  options = "--today 11May --group Java --arrive 11May --depart 17May"
  with_tool(() => {
    expect ask(samples.season, "{options} --rooms 3") == CommandResult { exit_code: 1, stdout }
    expect ask(samples.season, "{options} --rooms {Int.max_value()}").exit_code == 1
  })
}

test "a group that the rules keep out is shown the fullest nights" with scenarios {
  nights = """
    night of  free  wanted
    15 May       2       2
    """
  options = "--today 11May --group Java --one-floor"
  with_tool(() => {
    expect ask(samples.season, "{options} --rooms 2 --arrive 12May --depart 16May")
      == blocked("Java", nights)
    expect ask(samples.season, "{options} --rooms 4 --arrive 13May --depart 14May").stdout
      .starts_with("Java doesn't fit: no floor has 4 rooms.\n")
  })
}

test "dates that don't suit the chart are refused" with scenarios {
  options = "--today 11May --group Java --rooms 1"
  with_tool(() => {
    expect ask(samples.season, "{options} --arrive 10May --depart 12May")
      == refusal("--arrive is before --today")
    expect ask(samples.season, "{options} --arrive 12May --depart 12May")
      == refusal("--depart has to be after --arrive")
    expect ask(samples.season, "{options} --arrive 12May --depart 18May")
      == refusal("--depart 18May isn't a date on the chart, which runs from 10 May to 17 May")
  })
}

test "a name that couldn't be read back is refused" with scenarios {
  options = "--today 11May --rooms 1 --arrive 12May --depart 13May"
  with_tool(() => {
    expect ask(samples.season, "{options} --group KANO")
      == refusal("the chart already has a group named KANO")
    for name in ["' '", "'a]b'", "'No#1'", "'a\nb'"] {
      expect ask(samples.season, "{options} --group {name}")
        == refusal(`--group needs a name, without any of [ ] { } | = #`)
    }
  })
}

test "a chart that can't be read is refused" with scenarios {
  options = "--today 11May --group Java --rooms 1 --arrive 12May --depart 13May"
  with_tool(() => {
    expect run_command("x {options}") == refusal("\"x\": no such file or folder")
    expect run_command("- {options}", input: [0xff]) == refusal("the chart isn't UTF-8")
    expect ask("", options) == refusal("there's no row of dates")
    expect ask(samples.season.replace("102", "101"), options)
      == refusal("line 5: room 101 is on the chart twice")
  })
}

test "a chart that gives a room to two stays on one night is refused" with scenarios {
  heading = "room|   10 May   |   11 May   |\nfloor 1\n"
  flaw = "two bars run off the same edge of the chart, so they share a night"
  options = "--today 10May --group Java --rooms 1 --arrive 10May --depart 11May"
  with_tool(() => {
    expect ask(heading + "101 |[A][B]      |            |", options)
      == refusal("line 3: room 101, 10 May: {flaw}")
    expect ask(heading + "101 |            |      [A][B]|", options)
      == refusal("line 3: room 101, 11 May: {flaw}")
  })
}

test "a group isn't told to search harder when too few rooms could ever be cleared" with scenarios {
  // Each night has 45 free rooms, but only 30 have no guest on either.
  var text = "room|10 May|11 May|12 May|\nfloor 1\n"
  for at in 0..15 {
    text.add("A{at + 10} |   [Ali##]   |      |\nB{at + 10} |      |   [Omar#]   |\n")
    text.add("C{at + 10} |      |      |      |\nD{at + 10} |      |      |      |\n")
  }

  options = "--today 10May --group Java --arrive 10May --depart 12May"
  with_tool(() => {
    expect ask(text, "{options} --rooms 30").exit_code == 0
    answer = ask(text, "{options} --rooms 31 --effort 1")
    expect answer.exit_code == 1
    expect answer.stdout.starts_with("Java doesn't fit: each night has enough free rooms, but")
  })
}

test "a month is the same month whatever its spacing or invisible marks" with scenarios {
  text =
    "room|8 Dhu\u{a0}Hijja\u{200f}|\u{200e}9 Dhu Hijja|\nfloor 1\n101 |           |           |"
  options = "--today '8 Dhu Hijja' --arrive '8 Dhu  Hijja' --depart '9 Dhu Hijja'"
  with_tool(() => {
    expect ask(text, "--group Java --rooms 1 {options}").exit_code == 0
  })
}

test "a guest who has checked in and extended his stay isn't moved" with scenarios {
  text = """
    room |10 May|11 May|12 May|13 May|14 May|
    floor 1
    101  |   [Ali##][Ali==]   |      |      |
    102  |      |      |   [Huda########]   |

    """
  nights = """
    night of  free  wanted
    11 May       1       1
    12 May       1       1
    13 May       1       1
    """
  options = "--today 10May --group Java --rooms 1 --arrive 11May --depart 14May"
  with_tool(() => { expect ask(text, options) == blocked("Java", nights) })
}

test "a whole chain of bars keeps its room, and gains no #" with scenarios {
  text = """
    room |10 May|11 May|12 May|13 May|14 May|15 May|16 May|
    floor 1
    101  |   \{Kano=}\{Kano=}\{Kano=}   |      |      |      |
    102  |      |      |      |   [Omar=]   |   [Sami=]   |

    """
  stdout = """
    room |10 May|11 May|12 May|13 May|14 May|15 May|16 May|
    floor 1
    101  |   \{Kano=}\{Kano=}\{Kano=}[Omar=]   |   [Sami=]   |
    102  |      |      |   \{Java======================}   |
    > Java fits, 12 May to 16 May, in room 102.
    > 2 moves, the fewest possible:
    >   102 -> 101  13 May to 14 May  Omar
    >   102 -> 101  15 May to 16 May  Sami

    """
  options = "--today 11May --group Java --rooms 1 --arrive 12May --depart 16May"
  with_tool(() => { expect ask(text, options) == CommandResult { stdout } })
}

test "a bar doesn't continue one across a free night, or one of the other kind" with scenarios {
  text = """
    room |10 May|11 May|12 May|13 May|14 May|15 May|
    floor 1
    101  |   [Ali##]   |   [Ali==]   |      |      |
    102  |   [Fez##]\{Fez==}   |      |      |      |
    103  |      |      |      |   [Huda########]   |

    """
  stdout = """
    room |10 May|11 May|12 May|13 May|14 May|15 May|
    floor 1
    101  |   [Ali##]\{Java======================}   |
    102  |   [Fez##]\{Java======================}   |
    103  |      |   \{Fez==}[Ali==][Huda########]   |
    > Java fits, 11 May to 15 May, in rooms 101, 102.
    > 2 moves, the fewest possible:
    >   102 -> 103  11 May to 12 May  \{Fez}
    >   101 -> 103  12 May to 13 May  Ali

    """
  options = "--today 10May --group Java --rooms 2 --arrive 11May --depart 15May"
  with_tool(() => { expect ask(text, options) == CommandResult { stdout } })
}

test "a marked group of one room changes floors, if that's the only move needed" with scenarios {
  text = """
    room |20 Apr|21 Apr|22 Apr|23 Apr|24 Apr|25 Apr|26 Apr|27 Apr|28 Apr|29 Apr|
    floor 1
    101  |      |   [Ali=======================][Omar======================]   |
    102  |      |   [Huda===============][Sami=============================]   |
    103  |      |      |   [Musa===============][Nur==========================]|
    104  |      |   [Isa=====================================][Zaid========]   |
    floor 2
    201  |   [Amin######################]\{Kano========}   |   [Rana===========]|
    202  |   [Bilal###################################]   |   [Idris==========]|
    203  |   [Yusuf###################################][Hana===============]   |
    floor 3
    301  |      |   [Adam=============================][Lina========]   |      |
    302  |      |      |      |      |      |      |   [Dina========]   |      |
    303  |      |   [Umar===============][Said========][Reem========]   |      |
    304  |      |   [Taha======================]   |   [Aziz===============]   |
    floor 4
    401  |   [Badr######################][Saad======================]   |      |
    402  |      |   [Fahd=============================][Maha==================]|
    one floor: \{Kano}

    """
  stdout = """
    room |20 Apr|21 Apr|22 Apr|23 Apr|24 Apr|25 Apr|26 Apr|27 Apr|28 Apr|29 Apr|
    floor 1
    101  |      |   [Ali=======================][Omar======================]   |
    102  |      |   [Huda===============][Sami=============================]   |
    103  |      |      |   [Musa===============][Nur==========================]|
    104  |      |   [Isa=====================================][Zaid========]   |
    floor 2
    201  |   [Amin######################]\{New================}[Rana===========]|
    202  |   [Bilal###################################]   |   [Idris==========]|
    203  |   [Yusuf###################################][Hana===============]   |
    floor 3
    301  |      |   [Adam=============================][Lina========]   |      |
    302  |      |      |      |      |   \{Kano========}[Dina========]   |      |
    303  |      |   [Umar===============][Said========][Reem========]   |      |
    304  |      |   [Taha======================]   |   [Aziz===============]   |
    floor 4
    401  |   [Badr######################][Saad======================]   |      |
    402  |      |   [Fahd=============================][Maha==================]|
    one floor: \{Kano}
    > New fits, 24 Apr to 27 Apr, in room 201.
    > 1 move, the fewest possible:
    >   201 -> 302  24 Apr to 26 Apr  \{Kano}

    """
  options = "--today 21Apr --group New --rooms 1 --arrive 24Apr --depart 27Apr"
  with_tool(() => { expect ask(text, options) == CommandResult { stdout } })
}

test "a marked group of two rooms changes floors, and a cap of 1 is told that it needs 2"
    with scenarios {
  text = """
    room |20 Apr|21 Apr|22 Apr|23 Apr|24 Apr|25 Apr|26 Apr|27 Apr|28 Apr|
    floor 1
    101  |      |      |   [Ali=======================]   |      |      |
    102  |      |      |   [Omar======================]   |      |      |
    103  |      |      |   [Huda======================]   |      |      |
    104  |      |      |   [Sami========]   |      |      |      |      |
    floor 2
    201  |   [Musa###############]   |      |      |      |   [Nur=====]|
    202  |   [Isa################]   |      |   [Zaid==================]|
    floor 3
    301  |      |      |   [Amin========]   |      |      |      |      |
    302  |      |      |   [Rana========]   |      |      |      |      |
    303  |      |      |   [Bilal=======]   |      |      |      |      |
    304  |      |      |   [Idris==============]   |      |      |      |
    305  |      |      |   [Yusuf=======]   |      |      |      |      |
    floor 4
    401  |   [Hana###############]\{Kano========}   |      |      |      |
    402  |   [Adam###############]\{Kano===============}   |   [Reem====]|
    403  |      |      |   [Lina========]   |      |      |      |      |
    404  |      |      |   [Dina===============]   |      |      |      |
    one floor: \{Kano}

    """
  stdout = """
    room |20 Apr|21 Apr|22 Apr|23 Apr|24 Apr|25 Apr|26 Apr|27 Apr|28 Apr|
    floor 1
    101  |      |      |   [Ali=======================]   |      |      |
    102  |      |      |   [Omar======================]   |      |      |
    103  |      |      |   [Huda======================]   |      |      |
    104  |      |      |   [Sami========]   |      |      |      |      |
    floor 2
    201  |   [Musa###############]\{Kano===============}   |   [Nur=====]|
    202  |   [Isa################]\{Kano========}[Zaid==================]|
    floor 3
    301  |      |      |   [Amin========]   |      |      |      |      |
    302  |      |      |   [Rana========]   |      |      |      |      |
    303  |      |      |   [Bilal=======]   |      |      |      |      |
    304  |      |      |   [Idris==============]   |      |      |      |
    305  |      |      |   [Yusuf=======]   |      |      |      |      |
    floor 4
    401  |   [Hana###############]\{New==============================}   |
    402  |   [Adam###############]   |      |      |      |   [Reem====]|
    403  |      |      |   [Lina========]   |      |      |      |      |
    404  |      |      |   [Dina===============]   |      |      |      |
    one floor: \{Kano}
    > New fits, 23 Apr to 28 Apr, in room 401.
    > 2 moves, the fewest possible:
    >   401 -> 202  23 Apr to 25 Apr  \{Kano}
    >   402 -> 201  23 Apr to 26 Apr  \{Kano}

    """
  over_cap = """
    New doesn't fit within 1 move: it needs 2.
    These nights are the most crowded.
      night of  free  wanted
      23 Apr       2       1

    """
  options = "--today 21Apr --group New --rooms 1 --arrive 23Apr --depart 28Apr"
  with_tool(() => {
    expect ask(text, options) == CommandResult { stdout }
    expect ask(text, "{options} --max-moves 1") == CommandResult { exit_code: 1, stdout: over_cap }
  })
}

test "a hotel of 12 rooms refuses a group if a gap between held stays can't be filled"
    with scenarios {
  text = """
    room |20 Apr|21 Apr|22 Apr|23 Apr|24 Apr|25 Apr|26 Apr|27 Apr|28 Apr|29 Apr|
    floor 1
    101  |   [Ali#####################################]   |   [Omar===========]|
    102  |   [Huda########]   |   [Sami====================================]   |
    103  |   [Musa####################################][Nur===================]|
    104  |      |      |      |   [Isa=====================================]   |
    floor 2
    201  |   [Zaid########][Amin===============][Rana======================]   |
    202  |   [Bilal##############]   |      |   [Idris==============]   |      |
    203  |   [Yusuf##############][Hana========][Adam===============]   |      |
    204  |      |   [Lina===============]   |   [Dina======================]   |
    floor 3
    301  |      |   [Umar======================]   |   [Said===============]   |
    302  |   [Reem########][Taha=============================]   |      |      |
    303  |   [Aziz########]   |      |      |   [Badr========][Saad========]   |
    304  |   [Fahd########][Maha===============][Hud=========][Lut=========]   |

    """
  nights = """
    night of  free  wanted
    25 Apr       1       1
    26 Apr       1       1
    """
  options = "--today 21Apr --group New --rooms 1 --arrive 24Apr --depart 27Apr"
  with_tool(() => { expect ask(text, options) == blocked("New", nights) })
}

test "a hotel of 16 rooms refuses a group of two rooms that can't fit" with scenarios {
  text = """
    room |20 Apr|21 Apr|22 Apr|23 Apr|24 Apr|25 Apr|26 Apr|27 Apr|28 Apr|29 Apr|
    floor 1
    101  |      |   [s0=================][s1===============================]   |
    102  |   [s2###############################][s3=================]   |      |
    103  |   [s4##########]   |   [s5===============================]   |      |
    104  |   [s6######################################]   |   [s7==========]   |
    floor 2
    201  |      |      |      |   [s8======================================]   |
    202  |      |      |   [s9===============================][s10=========]   |
    203  |   [s11##############################]   |      |   [s12============]|
    204  |   [s13################][s14=======================]   |      |      |
    floor 3
    301  |   [s15################]   |      |   [s16================]   |      |
    302  |      |      |   [s17=========]   |      |      |   [s18=========]   |
    303  |      |      |   [s19=======================]   |      |      |      |
    304  |   [s20#####################################][s21=========]   |      |
    floor 4
    401  |   [s22##############################][s23================]   |      |
    402  |   [s24#####################################][s25================]   |
    403  |      |      |   [s26=========][s27==============================]   |
    404  |   [s28##############################][s29==========================]|

    """
  nights = """
    night of  free  wanted
    25 Apr       2       2
    27 Apr       2       2
    """
  options = "--today 21Apr --group New --rooms 2 --arrive 25Apr --depart 28Apr"
  with_tool(() => { expect ask(text, options) == blocked("New", nights) })
}

test "only the last of a repeated option counts" with scenarios {
  options = "--today 11May --group Java --rooms 3 --arrive 13May --depart 17May --one-floor"
  with_tool(() => {
    expect ask(samples.season, "{options} --rooms 2") == CommandResult { stdout: with_java }
  })
}

test "a stay that's over still ties its marked group to a floor" with scenarios {
  text = """
    room |10 May|11 May|12 May|13 May|14 May|
    floor 1
    101  |   \{Kano=}   |      |   \{Kano=}   |
    floor 2
    201  |      |      |   [Ali##]   |      |

    """
  options = "--today 12May --group Java --rooms 1 --arrive 12May --depart 14May"
  with_tool(() => {
    expect ask(text, options).exit_code == 0
    expect ask(text + `one floor: {Kano}`, options).exit_code == 1
  })
}
