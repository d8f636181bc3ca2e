// What's written before a row's first `|` comes back as it was, so that the rows stay lined up.
import server/scenarios { CommandResult }
import ../main { ask, refusal, with_tool }

test "a blank corner keeps the dates over their cells" with scenarios {
  text = """
          |10 May|11 May|12 May|
    floor 1
    101   |   [Ali##]   |      |
    102   |      |   [Omar=]   |

    """
  stdout = """
          |10 May|11 May|12 May|
    floor 1
    101   |   [Ali##][Omar=]   |
    102   |   \{Java========}   |
    > Java fits, 10 May to 12 May, in room 102.
    > 1 move, the fewest possible:
    >   102 -> 101  11 May to 12 May  Omar

    """
  options = "--today 10May --group Java --rooms 1 --arrive 10May --depart 12May"
  with_tool(() => { expect ask(text, options) == CommandResult { stdout } })
}

test "room numbers stay lined up on the right, and the report names them without spaces"
    with scenarios {
  text = """
    room |10 May|11 May|12 May|
    floor 9
     901 |   [Ali##]   |      |
    floor 10
    1001 |      |   [Omar=]   |

    """
  stdout = """
    room |10 May|11 May|12 May|
    floor 9
     901 |   [Ali##][Omar=]   |
    floor 10
    1001 |   \{Java========}   |
    > Java fits, 10 May to 12 May, in room 1001.
    > 1 move, the fewest possible:
    >   1001 -> 901  11 May to 12 May  Omar

    """
  options = "--today 10May --group Java --rooms 1 --arrive 10May --depart 12May"
  with_tool(() => { expect ask(text, options) == CommandResult { stdout } })
}

test "an indented chart stays indented, and its marks and report begin at the left edge"
    with scenarios {
  text = """
      # east wing
      room |10 May|11 May|12 May|
      floor 1
      101  |   [Ali##]   |      |
      102  |      |   [Omar=]   |

    """
  stdout = """
      # east wing
      room |10 May|11 May|12 May|
      floor 1
      101  |   [Ali##][Omar=]   |
      102  |   \{Java========}   |
    one floor: \{Java}
    > Java fits, 10 May to 12 May, in room 102.
    > 1 move, the fewest possible:
    >   102 -> 101  11 May to 12 May  Omar

    """
  options = "--today 10May --group Java --rooms 1 --arrive 10May --depart 12May --one-floor"
  with_tool(() => { expect ask(text, options) == CommandResult { stdout } })
}

test "margins are kept when the cells widen" with scenarios {
  text = """
        |10 May|11 May|
    floor 1
      7 |      |      |

    """
  stdout = """
        | 10 May  | 11 May  |
    floor 1
      7 |    \{Surabaya}     |
    > Surabaya fits, 10 May to 11 May, in room 7.
    > Nobody has to move.

    """
  options = "--today 10May --group Surabaya --rooms 1 --arrive 10May --depart 11May"
  with_tool(() => { expect ask(text, options) == CommandResult { stdout } })
}

test "margins are kept when one run's output is the next one's chart" with scenarios {
  text = """
          |10 May|11 May|12 May|
    floor 1
      101 |   [Ali##]   |      |
      102 |   \{Java========}   |
    > Java fits, 10 May to 12 May, in room 102.
    > Nobody has to move.

    """
  stdout = """
          |10 May|11 May|12 May|
    floor 1
      101 |   [Ali##]\{Kano=}   |
      102 |   \{Java========}   |
    > Kano fits, 11 May to 12 May, in room 101.
    > Nobody has to move.

    """
  options = "--today 10May --group Kano --rooms 1 --arrive 11May --depart 12May"
  with_tool(() => { expect ask(text, options) == CommandResult { stdout } })
}

test "margins keep their no-break spaces" with scenarios {
  text = """
    \u{a0}\u{a0}\u{a0}\u{a0}\u{a0}|10 May|11 May|12 May|
    floor 1
    \u{a0}101 |   [Ali##]   |      |
    \u{a0}102 |      |   [Omar=]   |

    """
  stdout = """
    \u{a0}\u{a0}\u{a0}\u{a0}\u{a0}|10 May|11 May|12 May|
    floor 1
    \u{a0}101 |   [Ali##][Omar=]   |
    \u{a0}102 |   \{Java========}   |
    > Java fits, 10 May to 12 May, in room 102.
    > 1 move, the fewest possible:
    >   102 -> 101  11 May to 12 May  Omar

    """
  options = "--today 10May --group Java --rooms 1 --arrive 10May --depart 12May"
  with_tool(() => { expect ask(text, options) == CommandResult { stdout } })
}

test "a room is the same room however it's indented" with scenarios {
  text = """
          |10 May|11 May|12 May|
    floor 1
    101   |   [Ali##]   |      |
      101 |      |   [Omar=]   |

    """
  options = "--today 10May --group Java --rooms 1 --arrive 10May --depart 12May"
  with_tool(() => {
    expect ask(text, options) == refusal("line 4: room 101 is on the chart twice")
  })
}
