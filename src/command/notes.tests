// The desk's own lines: comments, rulers, crossed-out rows and headings, and old reports.
import server/scenarios { CommandResult }
import ../main { ask, refusal, with_tool }

test "a heading and a note aren't mistaken for each other" with scenarios {
  above = "room |10 May|11 May|12 May|\nfloor 1\n101  |      |      |      |\n"
  options = "--today 10May --group Java --rooms 2 --arrive 10May --depart 12May --one-floor"
  with_tool(() => {
    expect ask(above + "# floor 2\n201  |      |      |      |\n", options) == refusal(
      "line 4: this comment looks like the heading of the rooms below it, "
        + "so remove the #, or add a word to make it a note"
    )
    expect ask(above + "Floor 1 lift is broken\n102  |      |      |      |\n", options) == refusal(
      "line 4: a heading is `floor` and one word, "
        + "so write it like `floor 3-east`, or make the line a # comment"
    )
  })
}

test "a note about a floor is a comment, and so is a whole floor that's crossed out"
    with scenarios {
  text = """
    # Floor plan
    room |10 May|11 May|12 May|
    floor 1
    101  |      |      |      |
    # floor 1 lift is broken
    102  |      |      |      |
    ## FLOOR 2
    #201 |      |      |      |
    floor 3-east
    301  |      |      |      |

    """
  stdout = """
    # Floor plan
    room |10 May|11 May|12 May|
    floor 1
    101  |   \{Java========}   |
    # floor 1 lift is broken
    102  |   \{Java========}   |
    ## FLOOR 2
    #201 |      |      |      |
    floor 3-east
    301  |      |      |      |
    one floor: \{Java}
    > Java fits, 10 May to 12 May, in rooms 101, 102.
    > Nobody has to move.

    """
  options = "--today 10May --group Java --rooms 2 --arrive 10May --depart 12May --one-floor"
  with_tool(() => { expect ask(text, options) == CommandResult { stdout } })
}

test "a row with bars isn't taken for a comment because it has a note after it" with scenarios {
  text = """
    room |10 May|11 May|12 May|
    floor 1
    101  |      |      |      |
    #102 |   [Omar========]   | leak

    """
  options = "--today 10May --group Java --rooms 1 --arrive 10May --depart 12May"
  with_tool(() => {
    expect ask(text, options)
      == refusal("line 4: a row with bars can't begin with #, which makes it a comment")
  })
}

test "an invisible mark doesn't reopen a room that was crossed out" with scenarios {
  text = "room|10 May|11 May|12 May|\nfloor 1\n\u{200f}#101|      |      |      |"
  options = "--today 10May --group Java --rooms 1 --arrive 10May --depart 12May"
  with_tool(() => {
    expect ask(text, options)
      == refusal("line 3: `\\xe2\\x80\\x8f#101` isn't a room, so its line can't have cells")
  })
}

test "weekdays, a ruler and a crossed-out room widen with the dates" with scenarios {
  text = """
    room |10 May|11 May|12 May|13 May|
    #    | Mon  | Tue  | Wed  | Thu  |
    -----+------+------+------+------+
    floor 1
    101  |      |      |      |      |
    #102 |      |      |      |      | leak

    """
  stdout = """
    room | 10 May  | 11 May  | 12 May  | 13 May  |
    #    |  Mon    |  Tue    |  Wed    |  Thu    |
    -----+---------+---------+---------+---------+
    floor 1
    101  |         |         |    \{Surabaya}     |
    #102 |         |         |         |         | leak
    > Surabaya fits, 12 May to 13 May, in room 101.
    > Nobody has to move.

    """
  options = "--today 10May --group Surabaya --rooms 1 --arrive 12May --depart 13May"
  with_tool(() => { expect ask(text, options) == CommandResult { stdout } })
}

test "a comment widens above the dates too, but only if it lines up with all of them"
    with scenarios {
  text = """
    # AH |3 Hijj|4 Hijj|5 Hijj|
    room |10 May|11 May|12 May|
    ---------------------------
    # bus | 9:00 | 9:30 | 9:00 |
    #    | Mon  | Tue  |
    floor 1
    101  |      |      |      |

    """
  stdout = """
    # AH | 3 Hijj | 4 Hijj | 5 Hijj |
    room | 10 May | 11 May | 12 May |
    ---------------------------
    # bus | 9:00 | 9:30 | 9:00 |
    #    | Mon  | Tue  |
    floor 1
    101  |    \{Bandung}    |        |
    > Bandung fits, 10 May to 11 May, in room 101.
    > Nobody has to move.

    """
  options = "--today 10May --group Bandung --rooms 1 --arrive 10May --depart 11May"
  with_tool(() => { expect ask(text, options) == CommandResult { stdout } })
}

test "widening doesn't make a note look like a crossed-out row with bars" with scenarios {
  // Surabaya needs cells of nine columns, which would be just as wide as the note's.
  text = """
    room |10 May|11 May|
    floor 1
    101  |      |      |
    # bus | agent [Ali]       | 0555

    """
  stdout = """
    room |  10 May  |  11 May  |
    floor 1
    101  |     \{Surabaya=}     |
    # bus | agent [Ali]       | 0555
    > Surabaya fits, 10 May to 11 May, in room 101.
    > Nobody has to move.

    """
  options = "--today 10May --group Surabaya --rooms 1 --arrive 10May --depart 11May"
  with_tool(() => { expect ask(text, options) == CommandResult { stdout } })
}

test "an old report is dropped even if its rooms and dates have left the chart" with scenarios {
  text = """
    room |10 May|11 May|12 May|
    #    |Mon   |   Tue| Wed  |
    floor 1
    101  |      |      |      |
    > Kano fits, 7 May to 9 May, in rooms 101, 305.
    > 2 moves, the fewest that the search found:
    >   101 -> 304  7 May to 8 May  Abu Bakr
    >   305 -> 304  8 May to 9 May  \{Fez}

    """
  stdout = """
    room |10 May|11 May|12 May|
    #    |Mon   |   Tue| Wed  |
    floor 1
    101  |   \{Java========}   |
    > Java fits, 10 May to 12 May, in room 101.
    > Nobody has to move.

    """
  options = "--today 10May --group Java --rooms 1 --arrive 10May --depart 12May"
  with_tool(() => { expect ask(text, options) == CommandResult { stdout } })
}

test "a line that somebody has pointed at with > isn't dropped as an old report" with scenarios {
  text = """
    room |10 May|11 May|12 May|
    floor 1
    101  |   \{Fez==}   |      |
    102  |   \{Fez=========}   |
    floor 2
    201  |      |   [Ali##]   |
    one floor: \{Fez}

    """
  flaw = "only a report's lines begin with >, so remove it, or make the line a # comment"
  options = "--today 10May --group Java --rooms 1 --arrive 10May --depart 12May"
  with_tool(() => {
    expect ask(text.replace("floor 2", "> floor 2"), options) == refusal("line 5: {flaw}")
    expect ask(text.replace("one floor", "> one floor"), options) == refusal("line 7: {flaw}")
    expect ask(text + "> 101 has no hot water", options) == refusal("line 8: {flaw}")
  })
}

test "a note isn't dropped for having a few of a report's words" with scenarios {
  text = "room |10 May|11 May|12 May|\nfloor 1\n101  |      |      |      |\n"
  flaw = "only a report's lines begin with >, so remove it, or make the line a # comment"
  options = "--today 10May --group Java --rooms 1 --arrive 10May --depart 12May"
  with_tool(() => {
    expect ask(text + "> airport -> hotel bus at 9\n", options) == refusal("line 4: {flaw}")
    expect ask(text + "> Nobody has to move.\n> Nobody has to move before noon\n", options)
      == refusal("line 5: {flaw}")
  })
}
