// Plans and refusals that the search's guesses alone would miss.
import server/scenarios { CommandResult }
import ../main { ask, blocked, with_tool }

test "a marked group of one room changes floors, if that's the only move needed" with scenarios {
  text = """
    room |20 Apr|21 Apr|22 Apr|23 Apr|24 Apr|25 Apr|26 Apr|27 Apr|28 Apr|29 Apr|
    floor 1
    101  |      |   [Ali=======================][Omar======================]   |
    102  |      |   [Huda===============][Sami=============================]   |
    103  |      |      |   [Musa===============][Nur==========================]|
    104  |      |   [Isa=====================================][Zaid========]   |
    floor 2
    201  |   [Amin######################]\{Kano========}   |   [Rana===========]|
    202  |   [Bilal###################################]   |   [Idris==========]|
    203  |   [Yusuf###################################][Hana===============]   |
    floor 3
    301  |      |   [Adam=============================][Lina========]   |      |
    302  |      |      |      |      |      |      |   [Dina========]   |      |
    303  |      |   [Umar===============][Said========][Reem========]   |      |
    304  |      |   [Taha======================]   |   [Aziz===============]   |
    floor 4
    401  |   [Badr######################][Saad======================]   |      |
    402  |      |   [Fahd=============================][Maha==================]|
    one floor: \{Kano}

    """
  stdout = """
    room |20 Apr|21 Apr|22 Apr|23 Apr|24 Apr|25 Apr|26 Apr|27 Apr|28 Apr|29 Apr|
    floor 1
    101  |      |   [Ali=======================][Omar======================]   |
    102  |      |   [Huda===============][Sami=============================]   |
    103  |      |      |   [Musa===============][Nur==========================]|
    104  |      |   [Isa=====================================][Zaid========]   |
    floor 2
    201  |   [Amin######################]\{New================}[Rana===========]|
    202  |   [Bilal###################################]   |   [Idris==========]|
    203  |   [Yusuf###################################][Hana===============]   |
    floor 3
    301  |      |   [Adam=============================][Lina========]   |      |
    302  |      |      |      |      |   \{Kano========}[Dina========]   |      |
    303  |      |   [Umar===============][Said========][Reem========]   |      |
    304  |      |   [Taha======================]   |   [Aziz===============]   |
    floor 4
    401  |   [Badr######################][Saad======================]   |      |
    402  |      |   [Fahd=============================][Maha==================]|
    one floor: \{Kano}
    > New fits, 24 Apr to 27 Apr, in room 201.
    > 1 move, the fewest possible:
    >   201 -> 302  24 Apr to 26 Apr  \{Kano}

    """
  options = "--today 21Apr --group New --rooms 1 --arrive 24Apr --depart 27Apr"
  with_tool(() => { expect ask(text, options) == CommandResult { stdout } })
}

test "a marked group of two rooms changes floors, and a cap of 1 is told that it needs 2"
    with scenarios {
  text = """
    room |20 Apr|21 Apr|22 Apr|23 Apr|24 Apr|25 Apr|26 Apr|27 Apr|28 Apr|
    floor 1
    101  |      |      |   [Ali=======================]   |      |      |
    102  |      |      |   [Omar======================]   |      |      |
    103  |      |      |   [Huda======================]   |      |      |
    104  |      |      |   [Sami========]   |      |      |      |      |
    floor 2
    201  |   [Musa###############]   |      |      |      |   [Nur=====]|
    202  |   [Isa################]   |      |   [Zaid==================]|
    floor 3
    301  |      |      |   [Amin========]   |      |      |      |      |
    302  |      |      |   [Rana========]   |      |      |      |      |
    303  |      |      |   [Bilal=======]   |      |      |      |      |
    304  |      |      |   [Idris==============]   |      |      |      |
    305  |      |      |   [Yusuf=======]   |      |      |      |      |
    floor 4
    401  |   [Hana###############]\{Kano========}   |      |      |      |
    402  |   [Adam###############]\{Kano===============}   |   [Reem====]|
    403  |      |      |   [Lina========]   |      |      |      |      |
    404  |      |      |   [Dina===============]   |      |      |      |
    one floor: \{Kano}

    """
  stdout = """
    room |20 Apr|21 Apr|22 Apr|23 Apr|24 Apr|25 Apr|26 Apr|27 Apr|28 Apr|
    floor 1
    101  |      |      |   [Ali=======================]   |      |      |
    102  |      |      |   [Omar======================]   |      |      |
    103  |      |      |   [Huda======================]   |      |      |
    104  |      |      |   [Sami========]   |      |      |      |      |
    floor 2
    201  |   [Musa###############]\{Kano===============}   |   [Nur=====]|
    202  |   [Isa################]\{Kano========}[Zaid==================]|
    floor 3
    301  |      |      |   [Amin========]   |      |      |      |      |
    302  |      |      |   [Rana========]   |      |      |      |      |
    303  |      |      |   [Bilal=======]   |      |      |      |      |
    304  |      |      |   [Idris==============]   |      |      |      |
    305  |      |      |   [Yusuf=======]   |      |      |      |      |
    floor 4
    401  |   [Hana###############]\{New==============================}   |
    402  |   [Adam###############]   |      |      |      |   [Reem====]|
    403  |      |      |   [Lina========]   |      |      |      |      |
    404  |      |      |   [Dina===============]   |      |      |      |
    one floor: \{Kano}
    > New fits, 23 Apr to 28 Apr, in room 401.
    > 2 moves, the fewest possible:
    >   401 -> 202  23 Apr to 25 Apr  \{Kano}
    >   402 -> 201  23 Apr to 26 Apr  \{Kano}

    """
  over_cap = """
    New doesn't fit within 1 move: it needs 2.
    These nights are the most crowded.
      night of  free  wanted
      23 Apr       2       1

    """
  options = "--today 21Apr --group New --rooms 1 --arrive 23Apr --depart 28Apr"
  with_tool(() => {
    expect ask(text, options) == CommandResult { stdout }
    expect ask(text, "{options} --max-moves 1") == CommandResult { exit_code: 1, stdout: over_cap }
  })
}

test "a hotel of 12 rooms refuses a group if a gap between held stays can't be filled"
    with scenarios {
  text = """
    room |20 Apr|21 Apr|22 Apr|23 Apr|24 Apr|25 Apr|26 Apr|27 Apr|28 Apr|29 Apr|
    floor 1
    101  |   [Ali#####################################]   |   [Omar===========]|
    102  |   [Huda########]   |   [Sami====================================]   |
    103  |   [Musa####################################][Nur===================]|
    104  |      |      |      |   [Isa=====================================]   |
    floor 2
    201  |   [Zaid########][Amin===============][Rana======================]   |
    202  |   [Bilal##############]   |      |   [Idris==============]   |      |
    203  |   [Yusuf##############][Hana========][Adam===============]   |      |
    204  |      |   [Lina===============]   |   [Dina======================]   |
    floor 3
    301  |      |   [Umar======================]   |   [Said===============]   |
    302  |   [Reem########][Taha=============================]   |      |      |
    303  |   [Aziz########]   |      |      |   [Badr========][Saad========]   |
    304  |   [Fahd########][Maha===============][Hud=========][Lut=========]   |

    """
  nights = """
    night of  free  wanted
    25 Apr       1       1
    26 Apr       1       1
    """
  options = "--today 21Apr --group New --rooms 1 --arrive 24Apr --depart 27Apr"
  with_tool(() => { expect ask(text, options) == blocked("New", nights) })
}

test "a hotel of 16 rooms refuses a group of two rooms that can't fit" with scenarios {
  text = """
    room |20 Apr|21 Apr|22 Apr|23 Apr|24 Apr|25 Apr|26 Apr|27 Apr|28 Apr|29 Apr|
    floor 1
    101  |      |   [s0=================][s1===============================]   |
    102  |   [s2###############################][s3=================]   |      |
    103  |   [s4##########]   |   [s5===============================]   |      |
    104  |   [s6######################################]   |   [s7==========]   |
    floor 2
    201  |      |      |      |   [s8======================================]   |
    202  |      |      |   [s9===============================][s10=========]   |
    203  |   [s11##############################]   |      |   [s12============]|
    204  |   [s13################][s14=======================]   |      |      |
    floor 3
    301  |   [s15################]   |      |   [s16================]   |      |
    302  |      |      |   [s17=========]   |      |      |   [s18=========]   |
    303  |      |      |   [s19=======================]   |      |      |      |
    304  |   [s20#####################################][s21=========]   |      |
    floor 4
    401  |   [s22##############################][s23================]   |      |
    402  |   [s24#####################################][s25================]   |
    403  |      |      |   [s26=========][s27==============================]   |
    404  |   [s28##############################][s29==========================]|

    """
  nights = """
    night of  free  wanted
    25 Apr       2       2
    27 Apr       2       2
    """
  options = "--today 21Apr --group New --rooms 2 --arrive 25Apr --depart 28Apr"
  with_tool(() => { expect ask(text, options) == blocked("New", nights) })
}

test "a group isn't told to search harder when too few rooms could ever be cleared" with scenarios {
  // Each night has 45 free rooms, but only 30 have no guest on either.
  var text = "room|10 May|11 May|12 May|\nfloor 1\n"
  for at in 0..15 {
    text.add("A{at + 10} |   [Ali##]   |      |\nB{at + 10} |      |   [Omar#]   |\n")
    text.add("C{at + 10} |      |      |      |\nD{at + 10} |      |      |      |\n")
  }

  options = "--today 10May --group Java --arrive 10May --depart 12May"
  with_tool(() => {
    expect ask(text, "{options} --rooms 30").exit_code == 0
    answer = ask(text, "{options} --rooms 31 --effort 1")
    expect answer.exit_code == 1
    expect answer.stdout.starts_with("Java doesn't fit: each night has enough free rooms, but")
  })
}
