// Which stays have to keep their rooms or their floors.
import server/scenarios { CommandResult }
import ../main { ask, blocked, with_tool }

test "a guest who has checked in and extended his stay isn't moved" with scenarios {
  text = """
    room |10 May|11 May|12 May|13 May|14 May|
    floor 1
    101  |   [Ali##][Ali==]   |      |      |
    102  |      |      |   [Huda########]   |

    """
  nights = """
    night of  free  wanted
    11 May       1       1
    12 May       1       1
    13 May       1       1
    """
  options = "--today 10May --group Java --rooms 1 --arrive 11May --depart 14May"
  with_tool(() => { expect ask(text, options) == blocked("Java", nights) })
}

test "a whole chain of bars keeps its room, and gains no #" with scenarios {
  text = """
    room |10 May|11 May|12 May|13 May|14 May|15 May|16 May|
    floor 1
    101  |   \{Kano=}\{Kano=}\{Kano=}   |      |      |      |
    102  |      |      |      |   [Omar=]   |   [Sami=]   |

    """
  stdout = """
    room |10 May|11 May|12 May|13 May|14 May|15 May|16 May|
    floor 1
    101  |   \{Kano=}\{Kano=}\{Kano=}[Omar=]   |   [Sami=]   |
    102  |      |      |   \{Java======================}   |
    > Java fits, 12 May to 16 May, in room 102.
    > 2 moves, the fewest possible:
    >   102 -> 101  13 May to 14 May  Omar
    >   102 -> 101  15 May to 16 May  Sami

    """
  options = "--today 11May --group Java --rooms 1 --arrive 12May --depart 16May"
  with_tool(() => { expect ask(text, options) == CommandResult { stdout } })
}

test "a bar doesn't continue one across a free night, or one of the other kind" with scenarios {
  text = """
    room |10 May|11 May|12 May|13 May|14 May|15 May|
    floor 1
    101  |   [Ali##]   |   [Ali==]   |      |      |
    102  |   [Fez##]\{Fez==}   |      |      |      |
    103  |      |      |      |   [Huda########]   |

    """
  stdout = """
    room |10 May|11 May|12 May|13 May|14 May|15 May|
    floor 1
    101  |   [Ali##]\{Java======================}   |
    102  |   [Fez##]\{Java======================}   |
    103  |      |   \{Fez==}[Ali==][Huda########]   |
    > Java fits, 11 May to 15 May, in rooms 101, 102.
    > 2 moves, the fewest possible:
    >   102 -> 103  11 May to 12 May  \{Fez}
    >   101 -> 103  12 May to 13 May  Ali

    """
  options = "--today 10May --group Java --rooms 2 --arrive 11May --depart 15May"
  with_tool(() => { expect ask(text, options) == CommandResult { stdout } })
}

test "a stay that's over still ties its marked group to a floor" with scenarios {
  text = """
    room |10 May|11 May|12 May|13 May|14 May|
    floor 1
    101  |   \{Kano=}   |      |   \{Kano=}   |
    floor 2
    201  |      |      |   [Ali##]   |      |

    """
  nights = """
    night of  free  wanted
    12 May       1       1
    13 May       1       1
    """
  options = "--today '12 May' --group Java --rooms 1 --arrive '12 May' --depart '14 May'"
  with_tool(() => {
    expect ask(text, options).exit_code == 0
    expect ask(text + "one floor: \{Kano}\n", options) == blocked("Java", nights)
  })
}

test "two bars of one name that could both move may be parted" with scenarios {
  text = """
    room |10 May|11 May|12 May|13 May|14 May|15 May|
    floor 1
    101  |      |   [Ali==][Ali==]   |      |      |
    102  |   [Sami########]   |   [Huda########]   |

    """
  stdout = """
    room |10 May|11 May|12 May|13 May|14 May|15 May|
    floor 1
    101  |      |   [Ali==]\{Java===============}   |
    102  |   [Sami########][Ali==][Huda########]   |
    > Java fits, 12 May to 15 May, in room 101.
    > 1 move, the fewest possible:
    >   101 -> 102  12 May to 13 May  Ali

    """
  options = "--today '10 May' --group Java --rooms 1 --arrive '12 May' --depart '15 May'"
  with_tool(() => { expect ask(text, options) == CommandResult { stdout } })
}

test "a stay that outlasts the chart keeps its room" with scenarios {
  text = """
    room |10 May|11 May|12 May|13 May|
    floor 1
    101  |   [Ali##]   |      |      |
    102  |      |      |   [Omar====]|

    """
  nights = """
    night of  free  wanted
    10 May       1       1
    12 May       1       1
    """
  options = "--today '10 May' --group Java --rooms 1 --arrive '10 May' --depart '13 May'"
  with_tool(() => { expect ask(text, options) == blocked("Java", nights) })
}
