import random
import ./samples { season, types }

// The line and the message with which a chart is refused, after one replacement.
fn refusal(text: Str, before: Str, after: Str) -> (Int?, Text) {
  _ = read(text.replace(before, after)) catch e { return (e.line_number, e.message) }
  panic("the chart was accepted")
}

test "a chart gives its rooms, floors, stays and groups" {
  found = read(season).hotel
  expect found.dates.size == 8
  expect found.rooms.map(room => room.floor) == [0, 0, 0, 1, 1, 1]
  expect found.groups
    == [Group { name: "Kano", is_one_floor: true }, Group { name: "Izmir", is_one_floor: false }]
  expect found.stays.filter(stay => stay.group == 0).map(stay => stay.room) == [0, 1]
  expect found.stays.filter(stay => stay.is_checked_in).map(stay => stay.name).join(" ")
    == "Amin Fatima Izmir Izmir"
}

test "a byte-order mark, CR LF and an old report change nothing" {
  move = ">   101 -> 102  11 May to 12 May  Omar"
  expect read("\u{feff}" + season.replace("\n", "  \r\n") + move).hotel == read(season).hotel
}

test "a group's name matches whatever its case or invisible marks" {
  found = read(season.replace(`=]   |   {Kano`, "=]   |   \{KANO\u{200e}")).hotel
  expect found.stays.any(stay => stay.name == "KANO\u{200e}" and stay.group == 0)
}

test "a mark counts wherever it stands, however it's spelled, and on any of several lines" {
  mark = each(`one floor: {Izmir}`, `  One Floor:{ IZMIR }{kano}`, "one floor: \{Iz\u{200f}mir}")
  found = read(each("{mark}\n{season}", "{season}{mark}\none floor:")).hotel
  expect found.groups.map(group => group.is_one_floor) == [true, true]
}

test "bars are one group only if they're in braces and have the same name" {
  found = read(season.replace("Idris", "Kano=").replace(`=]   |   {Kano=`, `=]   |   {Kano2`)).hotel
  expect found.stays.filter(stay => stay.name.starts_with("Kano")).map(stay => stay.group)
    == [0, 1, none]
}

test "mistakes in the dates are refused" {
  expect read("# empty") fails BadChart { message: "there's no row of dates", .. }
  expect refusal(season, "17 May|", "17 May") == (2, "the row of dates has to end with a |")
  expect refusal(season, "17 May", "Monday") == (2, "`Monday` isn't a date like `12 May`")
  expect refusal(season, "17 May", "17 May ")
    == (2, "the cell of 17 May isn't as wide as the first")
  expect refusal(season, "17 May", "18 May") == (2, "18 May isn't the day after 16 May")
  expect refusal(season, "17 May", "10 may") == (2, "10 may is on the chart twice")
}

test "a cell that's too narrow to have two halves is refused" {
  // This month's name is a letter that takes no column.
  expect read("room|1\u{1161}|") fails BadChart {
    message: "a cell needs at least two columns, for its morning and its afternoon",
    ..,
  }
}

test "a room's row isn't dropped for beginning like a report" {
  expect read(season.replace("103 ", ">103")).hotel.stays == read(season).hotel.stays
}

test "a line that begins with > is dropped only if it's worded like a report's" {
  from_report = each(
    "> floor 9 fits, 10 May to 12 May, in rooms 101, 102.",
    ">Nobody has to move.",
    "> 2,400 moves, the fewest that the search found:",
    ">   Floor -> 101  11 May to 12 May  Omar  (done)",
  )
  expect read(season + from_report).lines == read(season).lines
  expect read(
    season + each(">", "> floor 3 -> by the lift", `> one floor: {A -> B}`)
  ) fails BadChart { line_number: some(12), .. }
}

// Each line is in parts. A part is given as a report has it, and then in ways that no report does.
const report_forms: List<List<List<Text>>> = [
  [
    ["Nobody has to move", "Nobody has to", "If so nobody has to move"],
    [".", "", ". Ali?", " yet."],
  ],
  [
    ["12 moves", "", "moves", "some moves", "0 moves", "1 moves", "2 move", "2 buses", "1,2 moves"],
    [", the fewest ", " the fewest ", ", the "],
    ["possible", "", "we can manage"],
    [":", "", ": ask Ali"],
  ],
  [
    ["Abu Bakr", "", "[done] Java"],
    [" fits, ", " fits ", " may fit, "],
    ["30 Dhu al Qada", "", "Monday", "30", "32 May", "300 May"],
    [" to ", " - ", " until "],
    ["2 Hijja", "", "noon", "2", "0 May", "1 2May", "9:30"],
    [", in ", " in ", ", "],
    ["rooms 101, 102", "room ", "rooms 101", "the annex"],
    [".", "", ". Ask Ali"],
  ],
  [
    ["101", "", "floor 3", `one floor: {A}`],
    [" -> ", " to ", "->"],
    ["Annex 2", ""],
    ["  ", " ", ", "],
    ["٨ مايو", "", "Monday", "8", "32 May"],
    [" to ", " - ", " "],
    ["9May", "", "noon", "9", "0 May"],
    ["    ", " ", ", "],
    [`{Fez}`, "", `{Fez`, `{Fez} by bus`, `see {Fez}`, "[Ali]"],
  ],
]

test "a report's line is dropped, and is refused if any one part isn't as a report has it" {
  parts = report_forms[each(0..report_forms.size)]
  right = parts.map(part => part[0])
  expect read("{season}> {right.join("")}").lines == read(season).lines

  for at, part in parts {
    for wrong in part[1..] {
      note = right[..at].join("") + wrong + right[at + 1..].join("")
      expect read("{season}> {note}") fails BadChart { line_number: some(12), .. }
    }
  }
}

test "only a report's line may have a tab, since it's dropped" {
  expect read(season + ">\tNobody has to move.").lines == read(season).lines
  expect refusal(season, "# Dar", "#\tDar") == (1, "there's a tab or another control character")
}

test "a move with no name is a report's only if a guest's name is invisible" {
  move = ">   201 -> 102  13 May to 16 May"
  invisible = season.replace("Idris", each("\u{200e}=====", "\u{200b}====="))
  expect read(invisible + move).lines == read(invisible).lines
  expect read(season.replace("Idris", "=====") + move) fails BadChart { line_number: some(12), .. }
}

test "a row with bars isn't taken for a comment" {
  expect refusal(season, each("103 ", "201 "), each("#103", " # 3")).1
    == "a row with bars can't begin with #, which makes it a comment"
}

test "a comment may have bars or cells, but not both" {
  comment =
    each(`# [Ali] | see {Kano}`, "# [closed] | until June |", "#104 |" + "      |".repeat(8))
  expect read("# key |   [Name===]   |\n" + season + comment).hotel == read(season).hotel
}

test "a crossed-out row that's empty may have any note, and so may a table of notes" {
  comment = each("#104 |" + "      |".repeat(8) + " see [Ali]", `# agent | {Kano} | 0555 123`)
  expect read(season + comment).hotel == read(season).hotel
}

test "a heading or a ruler that has cells isn't taken for a room" {
  cells = "|" + "      |".repeat(8)
  label = each("floor 2", "FLOOR\u{a0}2", "\u{200f}floor 2", `one floor: {Izmir}`, "-----", "+ -")
  expect refusal(season, "floor 2", label + cells)
    == (7, "`{label}` isn't a room, so its line can't have cells")
  expect refusal(season, "floor 2", "\u{200f}" + cells) == (7, "the room has no name")
  expect read(season + each("Floor", "Floors", "-1") + cells).hotel.rooms.size == 7
}

test "mistakes in the rooms and floors are refused" {
  expect read("room|1 May|\nfloor 1\n#101|     |") fails BadChart {
    message: "there are no rooms",
    ..,
  }

  expect refusal(season, "floor 1", "") == (4, "room 101 needs a line like `floor 1` above it")
  expect refusal(season, "floor 2", "Floor 1") == (7, "floor 1 is on the chart twice")
  expect refusal(season, "floor 2", "flor 2").0 == 7
  expect refusal(season, "102", "101") == (5, "room 101 is on the chart twice")
  expect refusal(season, "102", "") == (5, "the room has no name")
  expect refusal(season, "102", "102\t") == (5, "there's a tab or another control character")
  expect refusal(season, " [Idris", "[Idris=")
    == (8, "room 201, 13 May: a bar has to open in the right half of a cell, the afternoon")
}

test "mistakes in the one-floor groups are refused" {
  expect refusal(season, `{Kano}`, `{Kanu}`) == (11, "no bar in braces is named Kanu")
  expect refusal(season, `{Kano}`, each("Kano", `{Kano`))
    == (11, `expected names in braces, like {Kano} {Java}`)
  expect refusal(season, "102", "floor 3\n102")
    == (none, "Kano is marked for one floor, but is on several")
}

test "rooms share a type however it's spelled, and it keeps its first spelling" {
  text = types.replace("102 (quad)", "102 (QU\u{200e}AD)").replace("103 (d", "103 ( D")
  found = read(text.replace("room ", each("room ", "room (type)", "room (,)"))).hotel
  expect found.rooms.map(room => room.name) == ["101", "102", "103", "104", "201"]
  expect found.rooms.map(room => room.room_type) == [0, 0, 1, 1, 2]
  expect found.room_types.map(room_type => room_type.name) == ["quad", "Double", "Haram view"]
}

test "neither the corner nor a crossed-out room gives a chart types" {
  text = season.replace("room ", "room (type)") + "#104 (quad) |" + "      |".repeat(8)
  expect read(text).hotel == read(season).hotel
}

test "if any room has a type, the first that has none is refused" {
  needs = "needs a type, since other rooms have one"
  expect refusal(types, "(double)", "") == (5, "room 103 {needs}")
  expect refusal(types, "(quad)", "") == (3, "room 101 {needs}")
  expect refusal(types, "(Haram view)", "") == (8, "room 201 {needs}")
  expect refusal(season, "203 ", "203 (quad)") == (4, "room 101 {needs}")
}

test "mistakes in rooms with types are refused, and the rooms are named without them" {
  bad_type = "a room's type can't be blank, or have a comma or a parenthesis in it"
  expect refusal(types, "double", each("", "a,b", "a(b)")) == (5, bad_type)
  expect refusal(season, "102 ", "102 ()") == (5, bad_type)
  expect refusal(types, "103", "101") == (5, "room 101 is on the chart twice")
  expect refusal(types, "103", "") == (5, "the room has no name")
  expect refusal(types, "[Ali##]", "[Ali## ").1.starts_with("room 101, 10 May: ")

  name = each("---", "floor 2", "floor")
  expect refusal(types, "103", name) == (5, "`{name}` isn't a room, so its line can't have cells")
}

type Meant = room | heading | crossed_out_heading | overlong_heading | note

// One of the ways in which the desk might write such a line. The number keeps names apart.
fn Meant.written(self, number: Int, edit rng: random.Rng) -> Text {
  floor = pick(["floor ", "FLOOR   ", "Floor\u{a0}", "\u{200f}flo\u{200e}or "], edit rng)
  heading = floor + pick(["{number}", "{number}-east", "#{number}", "{number} \u{200f}"], edit rng)
  overlong = heading + pick([" east", "\u{a0}-", " lift is broken"], edit rng)
  hashes = pick(["#", "# ", "##  ", "# #\u{a0}", "#\u{200f} # "], edit rng)
  notes: List<Text> = [overlong, "floor", "floors 2", "2nd floor", "floor |Mon|", "9 |      |"]
  pick(["", "  "], edit rng) + match self {
    :room => "{number} |      |"
    :heading => heading
    :crossed_out_heading => hashes + heading
    :overlong_heading => overlong
    :note => pick(["", "---+---", "one floor:", hashes + pick(notes, edit rng)], edit rng)
  }
}

fn pick(choices: [Text], edit rng: random.Rng) -> Text { choices[rng.below(choices.size)] }

fn is_unclear(lines: [Meant], at: Size) -> Bool {
  next = lines[at + 1..].first_where(line => line is :room | :heading)
  lines[at] is :overlong_heading or (lines[at] is :crossed_out_heading and next == :room)
}

test "each room is on the floor that was meant, or a line that's unclear is refused" (seed: u32) {
  var rng = random.new(seed)
  for _ in 0..50 {
    var lines: List<Meant> = [:heading, :room]
    for _ in 0..rng.below(7) { lines.push(Meant.all[rng.below(Meant.all.size)]) }

    var text = "room|10 May|\n", floors = List<Int>(), unclear = List<Int?>()
    for at, line in lines {
      text.add(line.written(at, edit rng) + "\n")
      if line is :room {
        floors.push(lines[..at].count(above => above is :heading) - 1)
      }

      if is_unclear(lines, at) { unclear.push(at + 2) }
    }

    found = read(text) catch e {
      expect unclear.has(e.line_number)
      continue
    }

    expect unclear == []
    expect found.hotel.rooms.map(room => Int(room.floor)) == floors
  }
}
