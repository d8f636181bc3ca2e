// The cap on moves, `--max-moves`.
import server/scenarios { CommandResult, run_command }
import ../main { ask, blocked, refusal, with_tool }

const two_in_the_way = """
  room |10 May|11 May|12 May|13 May|14 May|15 May|
  floor 1
  101  |   [Amin########]   |      |      |      |
  102  |      |      |   [Omar=][Huda========]   |
  103  |   [Zain#############################]   |

  """

test "a cap that's high enough, however high, gets the plan with the fewest moves" with scenarios {
  stdout = """
    room |10 May|11 May|12 May|13 May|14 May|15 May|
    floor 1
    101  |   [Amin########][Omar=][Huda========]   |
    102  |   \{Java=============================}   |
    103  |   [Zain#############################]   |
    > Java fits, 10 May to 15 May, in room 102.
    > 2 moves, the fewest possible:
    >   102 -> 101  12 May to 13 May  Omar
    >   102 -> 101  13 May to 15 May  Huda

    """
  cap = each("2", "3", "99999999999999999999")
  options = "--today 10May --group Java --rooms 1 --arrive 10May --depart 15May"
  with_tool(() => {
    expect ask(two_in_the_way, "{options} --max-moves {cap}") == CommandResult { stdout }
  })
}

test "a group that's over the cap is told how many moves it needs" with scenarios {
  stdout = """
    Java doesn't fit within 1 move: it needs 2.
    These nights are the most crowded.
      night of  free  wanted
      10 May       1       1
      11 May       1       1
      12 May       1       1
      13 May       1       1
      14 May       1       1

    """
  options = "--today 10May --group Java --rooms 1 --arrive 10May --depart 15May --max-moves 1"
  with_tool(() => {
    expect ask(two_in_the_way, options) == CommandResult { exit_code: 1, stdout }
  })
}

test "each stay of a group that changes floors counts against the cap" with scenarios {
  text = """
    room |10 May|11 May|12 May|13 May|14 May|
    floor 1
    101  |      |      |   \{Kano========}   |
    102  |   [Idris]   |   \{Kano========}   |
    floor 2
    201  |   [Ali#########]   |      |      |
    202  |   [Sara#]   |      |      |      |
    floor 3
    301  |      |      |      |      |      |
    one floor: \{Kano}

    """
  stdout = """
    Java doesn't fit within 2 moves: it needs 3.
    These nights are the most crowded.
      night of  free  wanted
      10 May       2       2

    """
  options = "--today 10May --group Java --rooms 2 --arrive 10May --depart 14May --one-floor"
  with_tool(() => {
    expect ask(text, "{options} --max-moves 2") == CommandResult { exit_code: 1, stdout }
  })
}

test "a cap of 0 lets in only a mix that moves nobody" with scenarios {
  text = """
    room         |10 May|11 May|12 May|13 May|
    floor 1
    101 (quad)   |   [Ali##]   |      |      |
    102 (quad)   |      |   [Omar========]   |
    103 (double) |      |      |      |      |
    104 (double) |   [Huda########]   |      |

    """
  refused = """
    Java doesn't fit within 0 moves: it needs 1.
    These nights are the most crowded.
      night of  type    free  wanted
      10 May    double     1       1
      10 May    quad       1       1
      11 May    double     1       1
      11 May    quad       1       1
      12 May    quad       1       1

    """
  placed = """
    room         |10 May|11 May|12 May|13 May|
    floor 1
    101 (quad)   |   [Ali##]   |      |      |
    102 (quad)   |      |   [Omar========]   |
    103 (double) |   \{Java===============}   |
    104 (double) |   [Huda########]   |      |
    > Java fits, 10 May to 13 May, in room 103 (double).
    > Nobody has to move.

    """
  options = "--today 10May --group Java --arrive 10May --depart 13May --max-moves 0"
  with_tool(() => {
    expect ask(text, "{options} --rooms '1 double, 1 quad'")
      == CommandResult { exit_code: 1, stdout: refused }
    expect ask(text, "{options} --rooms '1 double'") == CommandResult { stdout: placed }
  })
}

test "a group that no moves would let in gets its usual refusal under a cap" with scenarios {
  short = """
    Java doesn't fit: too few rooms are free on these nights.
      night of  free  wanted
      10 May       1       2
      11 May       1       2
      12 May       1       2

    """
  nights = """
    night of  free  wanted
    10 May       1       1
    11 May       1       1
    12 May       1       1
    13 May       1       1
    14 May       1       1
    """
  pinned = two_in_the_way.replace("Huda========", "Huda########")
  options = "--today 10May --group Java --arrive 10May --max-moves 0"
  with_tool(() => {
    expect ask(two_in_the_way, "{options} --rooms 2 --depart 13May")
      == CommandResult { exit_code: 1, stdout: short }
    expect ask(pinned, "{options} --rooms 1 --depart 15May") == blocked("Java", nights)
  })
}

test "a group isn't told to search harder when too few rooms are free to keep to the cap"
    with scenarios {
  // The search can't try every way to pick from the 40 free rooms, so its answer isn't final.
  var text = "room|10 May|11 May|12 May|\nfloor 1\n"
  for at in 10..14 {
    text.add("A{at} |   [Ali==]   |      |\nB{at} |      |   [Omar=]   |\n")
  }

  for at in 0..40 { text.add("C{at + 10} |      |      |      |\n") }
  options = "--today 10May --group Java --arrive 10May --depart 12May --effort 1"
  with_tool(() => {
    expect ask(text, "{options} --rooms 44 --max-moves 4").stdout
      .contains("> 4 moves, the fewest that the search found:\n")
    answer = ask(text, "{options} --rooms 44 --max-moves 3")
    expect answer.exit_code == 1
    expect answer.stdout.starts_with("Java doesn't fit within 3 moves: it needs 4.\n")

    // It does try every plan of up to two moves.
    expect ask(text, "{options} --rooms 41").stdout.contains("> 1 move, the fewest possible:\n")
    expect ask(text, "{options} --rooms 43").stdout.contains("> 3 moves, the fewest possible:\n")
  })
}

test "a cap has to be a whole number, 0 or more" with scenarios {
  options = "--today 10May --group Java --rooms 1 --arrive 10May --depart 15May"
  with_tool(() => {
    for cap in ["few", "-1", "1.5", "''", "'2 moves'", "-99999999999999999999"] {
      expect ask(two_in_the_way, "{options} --max-moves {cap}")
        == refusal("--max-moves has to be a whole number, 0 or more")
    }

    forgotten = ask(two_in_the_way, "{options} --max-moves")
    expect forgotten.exit_code == 2 and forgotten.stdout == ""
    expect forgotten.stderr.contains("--max-moves")
    expect run_command("--help").stdout.contains("--max-moves N")
  })
}
