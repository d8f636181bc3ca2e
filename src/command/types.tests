// Rooms that have types, and groups that ask for a mix.
import server/scenarios { CommandResult }
import ../main { ask, blocked, refusal, with_tool }
import ../samples

test "a mix gets its types, and its chart can be used for the next group" with scenarios {
  first = """
    room             |10 May|11 May|12 May|13 May|
    floor 1
    101 (quad)       |   [Ali##][Omar========]   |
    102 (quad)       |   \{Java===============}   |
    103 (double)     |   \{Java===============}   |
    104 (double)     |   [Huda########]   |      |
    floor 2
    201 (Haram view) |      |      |      |      |
    > Java fits, 10 May to 13 May, in rooms 102 (quad), 103 (double).
    > 1 move, the fewest possible:
    >   102 -> 101  11 May to 13 May  Omar

    """
  second = """
    room             |10 May|11 May|12 May|13 May|
    floor 1
    101 (quad)       |   [Ali##][Omar========]   |
    102 (quad)       |   \{Java===============}   |
    103 (double)     |   \{Java===============}   |
    104 (double)     |   [Huda########]\{Kano=}   |
    floor 2
    201 (Haram view) |      |      |   \{Kano=}   |
    > Kano fits, 12 May to 13 May, in rooms 104 (double), 201 (Haram view).
    > Nobody has to move.

    """
  options = "--today 10May --depart 13May"
  with_tool(() => {
    expect ask(samples.types, "{options} --group Java --rooms '1 double, 1 quad' --arrive 10May")
      == CommandResult { stdout: first }
    expect ask(first, "{options} --group Kano --rooms '1 haram  VIEW,1 Double' --arrive 12May")
      == CommandResult { stdout: second }
  })
}

test "types have to be on every room and in the request, or in neither" with scenarios {
  options = "--today 10May --group Java --arrive 10May --depart 13May"
  with_tool(() => {
    lacking = samples.types.replace("103 (double)", "103         ")
    expect ask(lacking, "{options} --rooms '1 double, 1 quad'")
      == refusal("line 5: room 103 needs a type, since other rooms have one")
    expect ask(samples.types, "{options} --rooms 2") == refusal(
      "--rooms needs a count of at least 1 and then a type, with a comma before each further count. "
        + "The chart's types are: quad, double, Haram view"
    )
    expect ask(samples.season, "{options} --rooms '2 quad'")
      == refusal("--rooms has to be an integer (see --help)")
  })
}

test "a mix is shown just the nights and types that are short" with scenarios {
  text = """
    room         |10 May|11 May|12 May|13 May|
    floor 1
    101 (double) |   [Ali#########]   |      |
    102 (quad)   |      |   [Omar========]   |
    103 (quad)   |      |      |      |      |
    104 (triple) |      |      |      |      |
    105 (triple) |      |      |      |      |
    106 (triple) |      |      |      |      |

    """
  stdout = """
    Java doesn't fit: too few rooms are free on these nights.
      night of  type    free  wanted
      10 May    double     0       1
      11 May    quad       1       2
      11 May    double     0       1
      12 May    quad       1       2

    """
  options = "--today 10May --group Java --arrive 10May"
  with_tool(() => {
    expect ask(text, "{options} --rooms '2 quad, 1 triple, 1 double' --depart 13May")
      == CommandResult { exit_code: 1, stdout }
    huge = "{Int.max_value()} quad, {Int.max_value()} double"
    expect ask(text, "{options} --rooms '{huge}' --depart 12May --one-floor").exit_code == 1
  })
}

test "a one-floor group is told if no floor has its whole mix" with scenarios {
  text = """
    room         |10 May|11 May|12 May|
    floor 1
    101 (quad)   |      |      |      |
    102 (quad)   |      |      |      |
    103 (quad)   |   [Ali##]   |      |
    floor 2
    201 (double) |      |      |      |
    202 (double) |      |   [Omar=]   |
    203 (quad)   |      |      |      |

    """
  stdout = """
    Java doesn't fit: no floor has rooms for 2 quad, 1 double.
    These nights are the most crowded.
      night of  type    free  wanted
      10 May    quad       3       2
      11 May    double     1       1

    """
  options = "--today 10May --group Java --arrive 10May --depart 12May --one-floor"
  with_tool(() => {
    expect ask(text, "{options} --rooms '2 quad, 1 double'")
      == CommandResult { exit_code: 1, stdout }
    expect ask(text, "{options} --rooms '1 DOUBLE,2 Quad'").stdout
      .starts_with("Java doesn't fit: no floor has rooms for 1 double, 2 quad.\n")
  })
}

test "free rooms of another type don't let a group in" with scenarios {
  text = """
    room         |10 May|11 May|12 May|13 May|
    floor 1
    101 (double) |   [Ali##]   |   \{Kano=}   |
    102 (quad)   |      |      |   \{Kano#}   |
    floor 2
    201 (double) |      |   [Omar#]   |      |
    202 (quad)   |      |      |      |      |
    one floor: \{Kano}

    """
  nights = """
    night of  type    free  wanted
    10 May    double     1       1
    11 May    double     1       1
    12 May    double     1       1
    """
  options = "--today 10May --group Java --rooms '1 double' --arrive 10May --depart 13May"
  with_tool(() => { expect ask(text, options) == blocked("Java", nights) })
}

test "a one-floor group changes floors, and each of its stays keeps its type" with scenarios {
  text = """
    room         |10 May|11 May|12 May|13 May|
    floor 1
    101 (quad)   |      |   \{Kano========}   |
    102 (double) |      |   \{Kano========}   |
    floor 2
    201 (quad)   |   [Amin#]   |      |      |
    202 (double) |      |      |   [Omar=]   |
    floor 3
    301 (triple) |      |      |      |      |
    302 (triple) |      |      |      |      |
    one floor: \{Kano}

    """
  stdout = """
    room         |10 May|11 May|12 May|13 May|
    floor 1
    101 (quad)   |   \{Java========}   |      |
    102 (double) |      |      |   [Omar=]   |
    floor 2
    201 (quad)   |   [Amin#]\{Kano========}   |
    202 (double) |      |   \{Kano========}   |
    floor 3
    301 (triple) |      |      |      |      |
    302 (triple) |      |      |      |      |
    one floor: \{Kano}
    > Java fits, 10 May to 12 May, in room 101 (quad).
    > 3 moves, the fewest possible:
    >   101 -> 201  11 May to 13 May  \{Kano}
    >   102 -> 202  11 May to 13 May  \{Kano}
    >   202 -> 102  12 May to 13 May  Omar

    """
  options = "--today 10May --group Java --rooms '1 quad' --arrive 10May --depart 12May"
  with_tool(() => { expect ask(text, options) == CommandResult { stdout } })
}
