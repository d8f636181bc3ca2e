// These tests run the real main on a simulated machine. This file has the helpers and the main job,
// and command/ has a file for each other subject.
import server/scenarios { CommandResult, run_command }
import ./samples

pub fn with_tool(scene: fn()) {
  scenarios.run(main, autostart: false, files: [("season.txt", samples.season)], scene)
}

// Runs the command with a chart as its standard input, and just these options.
pub fn ask(chart_text: Str, options: Str) -> CommandResult {
  run_command("- {options}", input: chart_text)
}

pub fn refusal(message: Str) -> CommandResult {
  CommandResult { exit_code: 2, stderr: "untangle: {message}\n" }
}

// The answer when no night is short but no plan exists. `nights` is its table of crowded nights.
pub fn blocked(group: Str, nights: Str) -> CommandResult {
  stdout = "{group} doesn't fit: each night has enough free rooms, but stays that can't move\n"
    + "or groups that keep to one floor leave no way to join them up.\n"
    + "These nights are the most crowded.\n"
    + nights.lines().map(line => "  {line}\n").join("")
  CommandResult { exit_code: 1, stdout }
}

pub const with_java = """
  # Dar al-Safa, east wing
  room |10 May|11 May|12 May|13 May|14 May|15 May|16 May|17 May|
  floor 1
  101  |[Amin###########]   |      |   \{Kano===============}   |
  102  |      |   [Yusuf=======][Idris==============]   |      |
  103  |   [Fatima####################]\{Kano===============}   |
  floor 2
  201  |   \{Izmir#######}   |   \{Java======================}   |
  202  |   \{Izmir#######}   |      |      |   [Zainab=========]|
  203  |      |   [Bilal=======]\{Java======================}   |
  one floor: \{Kano} \{Java}
  > Java fits, 13 May to 17 May, in rooms 201, 203.
  > 2 moves, the fewest possible:
  >   201 -> 102  13 May to 16 May  Idris
  >   102 -> 103  14 May to 17 May  \{Kano}

  """

test "a group that fits gets a redrawn chart and a list of moves" with scenarios {
  options = "--today 11May --group Java --rooms 2 --arrive 13May --depart 17May --one-floor"
  with_tool(() => {
    expect run_command("season.txt {options}") == CommandResult { stdout: with_java }
  })
}

test "one run's output is the next one's chart" with scenarios {
  with_tool(() => {
    answer = ask(with_java, "--today 11May --group Fez --rooms 1 --arrive 12May --depart 15May")
    expect answer.exit_code == 0
    expect answer.stdout.contains(`202  |   {Izmir#######}{Fez================}[Zainab=========]|`)
    expect answer.stdout.lines().last_items(3) == [
      `one floor: {Kano} {Java}`,
      "> Fez fits, 12 May to 15 May, in room 202.",
      "> Nobody has to move.",
    ]
  })
}

test "a group that's too large is shown the crowded nights" with scenarios {
  stdout = """
    Java doesn't fit: too few rooms are free on these nights.
      night of  free  wanted
      11 May       0       3
      15 May       2       3

    """
  options = "--today 11May --group Java --arrive 11May --depart 17May"
  with_tool(() => {
    expect ask(samples.season, "{options} --rooms 3") == CommandResult { exit_code: 1, stdout }
    expect ask(samples.season, "{options} --rooms {Int.max_value()}").exit_code == 1
  })
}

test "a group that the rules keep out is shown the fullest nights" with scenarios {
  nights = """
    night of  free  wanted
    15 May       2       2
    """
  options = "--today 11May --group Java --one-floor"
  with_tool(() => {
    expect ask(samples.season, "{options} --rooms 2 --arrive 12May --depart 16May")
      == blocked("Java", nights)
    expect ask(samples.season, "{options} --rooms 4 --arrive 13May --depart 14May").stdout
      .starts_with("Java doesn't fit: no floor has 4 rooms.\n")
  })
}

test "a bar with no name can move, and the report says that it has none" with scenarios {
  text = """
    room |10 May|11 May|12 May|13 May|14 May|
    floor 1
    101  |[Ali#####]   |      |      |      |
    102  |      |   [============]   |      |
    103  |   [Huda######################]   |

    """
  stdout = """
    room |10 May|11 May|12 May|13 May|14 May|
    floor 1
    101  |[Ali#####][============]   |      |
    102  |   \{Java===============}   |      |
    103  |   [Huda######################]   |
    > Java fits, 10 May to 13 May, in room 102.
    > 1 move, the fewest possible:
    >   102 -> 101  11 May to 13 May  (no name)

    """
  options = "--today '10 May' --group Java --rooms 1 --arrive '10 May' --depart '13 May'"
  with_tool(() => { expect ask(text, options) == CommandResult { stdout } })
}
