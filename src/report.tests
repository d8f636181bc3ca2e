// `render` panics if it can't read its own output back, so these tests look for false alarms.
import random
import ./hotel { Stay }
import ./inquiry { Inquiry }
import ./labels
import ./names
import ./plan
import ./samples

// Parts of names that could be mistaken for a report's own words, or be changed on the way.
const awkward = "a|Z|7| |  |->|>|,|.| to |11 May|(no name)|floor |-|İ|Σ|马|عُ|🕋|"
  + " -> | to| fits, |, in room |≠|\u{200b}|\u{a0}|\u{3000}|\u{200e}|\u{61c}|\u{200d}|\u{feff}|\u{301}"

fn awkward_name(edit rng: random.Rng) -> Text {
  parts = awkward.split('|').list()
  var name = ""
  for _ in 0..1 + rng.below(4) { name.add(parts[rng.below(parts.size)]) }
  name
}

// The end of a room's name, which would be a type if it were in parentheses.
fn awkward_ending(edit rng: random.Rng) -> Text {
  name = awkward_name(edit rng)
  if labels.split(name).room_type is none { name } else { name + "a" }
}

fn with_awkward_names(edit rng: random.Rng) -> Text {
  original = chart.read(samples.season)
  var hotel = copy original.hotel
  for edit stay in hotel.stays {
    if stay.group is none { stay.name = awkward_name(edit rng) }
  }

  drawing.redraw(original, hotel)
    .replace("102  |", "{awkward_name(edit rng)}1|")
    .replace("201  |", "2{awkward_ending(edit rng)}|")
}

// The README's request, which moves two stays.
fn answer(original: Chart, name: Str) -> Text {
  request = Inquiry {
    name,
    rooms: "2",
    arrival: "13May",
    departure: "17May",
    today: "11May",
    is_one_floor: true,
  }.to_request(original.hotel)

  render(original, request, search.fit(original.hotel, request, 1_000_000))
}

test "a plan is printed whatever the guests, the rooms and the group are called" (seed: u32) {
  var rng = random.new(seed)
  text = with_awkward_names(edit rng)
  original = chart.read(text) catch e {
    expect e.message.ends_with("isn't a room, so its line can't have cells")
    return
  }

  printed = answer(original, awkward_name(edit rng) + "x" + awkward_name(edit rng))
  expect printed.contains("\n> 2 moves, the fewest possible:\n")
}

test "a report is dropped again, whatever its names and month are" (seed: u32) {
  var rng = random.new(seed)
  month = "M" + awkward_name(edit rng)
  space = ["", " ", "  ", " \u{200e} "][rng.below(4)]
  cells = "8{space}{month}|9{space}{month}|"
  empty = (" ".repeat(names.width("8{space}{month}")) + "|").repeat(2)
  rooms = List.filled_by(2, at => "{awkward_name(edit rng)}{at}{awkward_ending(edit rng)}|{empty}")
  original = chart.read("room|{cells}\nfloor 1\n{rooms.join("\n")}") catch e {
    expect e.message.ends_with("isn't a room, so its line can't have cells")
    return
  }

  // The guest is moved for no reason, so that the report has a move.
  name = unicode.trim(awkward_name(edit rng))
  request = samples.request(1, 0, 1)
  guest = Stay { name, room: 0, span: request.span, group: none, is_checked_in: false }
  booked = chart.read(drawing.redraw(original, Hotel { ..original.hotel, stays: [guest] }))
  moved = plan.approve(booked.hotel, request, [1, 0]) else panic("the plan is sound")
  printed = render(booked, request, :fits(moved, true))
  expect chart.read(printed).lines == booked.lines
}

test "a chart with any one character changed is refused, or else answered" {
  replacement = each("", " ", "[", `{`, "|", "#", "x", "\n", ">", "\u{200e}", "\u{feff}")
  var plans = 0
  for at in 0..samples.season.size {
    text = samples.season[..at] + replacement + samples.season[at + 1..]
    printed = answer(chart.read(text), "Java") catch _ { continue }
    plans += Int(printed.contains("> Java fits"))
  }

  expect plans > 0
}

test "a move of a bar with no name says so, and a plan that may not be the best says so" {
  original = chart.read(samples.season.replace("Idris", "====="))
  request = samples.request(2, 3, 7, is_one_floor: true)
  :fits(plan, _) = search.fit(original.hotel, request, 1_000_000) else panic("it fits")
  expect render(original, request, :fits(plan, false)).lines().last_items(3) == [
    "> 2 moves, the fewest that the search found:",
    ">   201 -> 102  13 May to 16 May  (no name)",
    `>   102 -> 103  14 May to 17 May  {Kano}`,
  ]
}

test "a plan is printed, and is dropped again, whatever the types are called" (seed: u32) {
  var rng = random.new(seed)
  name = (awkward_name(edit rng) + "x" + awkward_name(edit rng))
    .replace(",", "")
    .replace("(", "")
    .replace(")", "")
  original = chart.read(samples.types.replace("quad", name))
  request = Inquiry {
    name: "Java",
    rooms: "1 double, 1 {name}",
    arrival: "10May",
    departure: "13May",
    today: "10May",
    is_one_floor: false,
  }.to_request(original.hotel)

  printed = render(original, request, search.fit(original.hotel, request, 1_000_000))
  expect printed.contains("in rooms 102 ({unicode.trim(name)}), 103 (double).\n")
  expect chart.read(printed).lines == original.lines
}

test "a plan over the cap that may not be the best isn't called a refusal" {
  original = chart.read(samples.season)
  expect render(original, samples.request(2, 3, 7), :maybe_over_cap(1, 4)).lines() == [
    "Java may still fit within 1 move: the fewest that the search found is 4.",
    "Try a higher --effort or --max-moves.",
    "These nights are the most crowded.",
    "  night of  free  wanted",
    "  15 May       2       2",
  ]
}

test "a refusal gives both bounds if it isn't known how many moves the group needs" {
  original = chart.read(samples.season)
  expect render(original, samples.request(2, 3, 7), :over_cap(1000, 1200, 1500)).lines()[0]
    == "Java doesn't fit within 1000 moves: "
      + "it needs at least 1200, and the fewest that the search found is 1500."
}
