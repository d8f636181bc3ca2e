import random
import unicode
import ./hotel { Span, Stay }
import ./puzzles
import ./report
import ./samples
import ./search

test "an unchanged chart is drawn as it was written" {
  text = each(samples.season, samples.types, samples.types.replace("2 (quad) ", "2( QUAD )"))
  original = chart.read(text)
  expect redraw(original, original.hotel) == text
}

test "the cells widen for a name that doesn't fit" {
  original = samples.empty_chart([1], 2)
  stay = Stay {
    name: "Surabaya",
    room: 0,
    span: Span { arrival: 0, departure: 1 },
    group: none,
    is_checked_in: false,
  }

  expect redraw(original, Hotel { ..original.hotel, stays: [stay] }).lines()
    == ["room| 10 May  | 11 May  |", "floor 1", "101 |    [Surabaya]     |"]
}

test "whatever is drawn reads back the same" (seed: u32) {
  var rng = random.new(seed)
  original = samples.empty_chart([2, 3], 1 + rng.below(9))
  booked = puzzles.book_at_random(original.hotel, edit rng)
  expect chart.read(redraw(original, booked)).hotel == booked
}

test "a chart with any one character changed is refused, or else survives redrawing" {
  replacement = each("", " ", "[", "]", `{`, "}", "|", "#", "x", "\n", ">", "\u{301}", "马")
  for at in 0..samples.season.size {
    damaged = chart.read(samples.season[..at] + replacement + samples.season[at + 1..]) catch _ {
      continue
    }

    expect chart.read(redraw(damaged, damaged.hotel)).hotel == damaged.hotel
  }
}

// Every space that a chart may have. The last is two columns wide.
const spaces = " \u{a0}\u{1680}\u{2000}\u{2001}\u{2002}\u{2003}\u{2004}\u{2005}\u{2006}"
  + "\u{2007}\u{2008}\u{2009}\u{200a}\u{202f}\u{205f}\u{3000}"

// The character that a terminal shows in each column of a line.
fn columns_of(line: Str) -> List<Char> {
  line.char_list().flat_map(c => List.filled(unicode.char_width(c), c))
}

fn pad_at_random(label: Str, width: Size, edit rng: random.Rng) -> Text {
  var padded: Text = label
  while columns_of(padded).size < width {
    space = rng.choice(spaces.char_list()) else panic("there are spaces")
    wider = if rng.below(2) == 0 { "{space}{padded}" } else { "{padded}{space}" }
    if columns_of(wider).size <= width { padded = wider }
  }

  padded
}

// An empty chart whose rows line up under its dates, with any spaces around its labels.
fn lined_up_chart(days: Size, edit rng: random.Rng) -> Text {
  margin_width = 4 + rng.below(6)
  cell_width = 6 + rng.below(20)
  corner = if rng.below(2) == 0 { "" } else { "room" }
  var text = pad_at_random(corner, margin_width, edit rng) + "|"
  for day in 0..days {
    text.add(pad_at_random("{8 + day} May", cell_width, edit rng) + "|")
  }

  text.add(pad_at_random("", rng.below(3), edit rng) + "\nfloor 1\n")
  for room in ["7", "901", "1001", ">12", "١٠٢", "东3"] {
    text.add(pad_at_random(room, margin_width, edit rng) + "|")
    text.add((" ".repeat(cell_width) + "|").repeat(days))
    text.add(pad_at_random("", rng.below(3), edit rng) + "\n")
  }

  text
}

fn rows_of(text: Str) -> List<Str> { text.lines().filter(line => line.has('|')) }

fn margins_of(text: Str) -> List<Text> { rows_of(text).map(row => copy row.cut('|').0) }

fn columns_with(row: Str, marks: Str) -> List<Size> {
  var found = List<Size>()
  for column, c in columns_of(row) {
    if marks.chars.has(c) { found.push(column) }
  }

  found
}

// What's written in the cell that's straight above a column.
fn date_above(header: Str, column: Size) -> Text {
  cell = columns_with(header, "|").count(divider => divider < column)
  unicode.trim(header.split('|').list()[cell])
}

// Looks at a chart as the desk does, straight up from each bar. `chart.read` can't stand in for
// this, since it counts a row's columns from that row's own first `|`.
fn expect_lined_up(drawn: Str, hotel: Hotel) {
  rows = rows_of(drawn)
  header = rows[0]
  for room in 0..hotel.rooms.size {
    row = rows[room + 1]
    expect columns_of(row).size == columns_of(header).size
    expect Set.of(columns_with(header, "|")).has_all(Set.of(columns_with(row, "|")))

    // A stay that runs off the chart is drawn as far as its edge.
    stays = hotel.stays.filter(stay => stay.room == room)
    days = (stays.map(stay => stay.span.arrival) + stays.map(stay => stay.span.departure)).sorted()
    expect columns_with(row, `[]{}`).map(column => date_above(header, column))
      == days.map(day => hotel.dates[day.clamp(0, hotel.dates.size - 1)].label)
  }
}

test "run after run, margins are as written and each bar is under its own dates" (seed: u32) {
  var rng = random.new(seed)
  days = 2 + rng.below(5)
  written = lined_up_chart(days, edit rng)
  empty = chart.read(written)

  // Two rooms are left free, so that both groups fit.
  rooms = empty.hotel.rooms
  bookable = Hotel { ..empty.hotel, rooms: rooms[..rooms.size - 2] }
  booked = Hotel { ..puzzles.book_at_random(bookable, edit rng), rooms }
  var drawn = redraw(empty, booked)
  expect_lined_up(drawn, booked)

  for name in ["Fez", "Pilgrims from Surabaya and Malang"] {
    original = chart.read(drawn)
    arrival = rng.below(days - 1)
    var request = samples.request(1, arrival, arrival + 1, is_one_floor: true)
    request.group.name = name
    outcome = search.fit(original.hotel, request, 1_000_000)
    :fits(plan, _) = outcome else panic("a room is free")

    drawn = report.render(original, request, outcome)
    expect_lined_up(drawn, plan.hotel)
    expect margins_of(drawn) == margins_of(written)
  }
}

// What a chart says of each stay, apart from names.
fn bookings_in(hotel: Hotel) -> List<(Size, Size, Span, Bool, Bool)> {
  hotel.stays.map(stay => {
    is_tied = hotel.one_floor_group(stay) is not none
    (stay.room, hotel.rooms[stay.room].floor, stay.span, stay.is_checked_in, is_tied)
  })
}

test "whatever is put in front of a line, the chart is refused or else loses nothing" {
  lines = samples.season.lines() + ["101 has no hot water", "Ali fits, if he comes"]
  line = lines[each(0..lines.size)]
  for code in 33..127 {
    sign = Char(u8(code))
    for scribble in ["{sign}", "{sign} ", "  {sign}{sign} "] {
      text = if samples.season.contains(line) {
        samples.season.replace(line, scribble + line)
      } else {
        "{samples.season}{scribble}{line}\n"
      }

      scribbled = chart.read(text) catch _ { continue }
      expect redraw(scribbled, scribbled.hotel) == text

      // The marks can be made a comment on purpose.
      if sign == '#' and line.starts_with("one floor:") { continue }
      expect bookings_in(scribbled.hotel) == bookings_in(chart.read(samples.season).hotel)
    }
  }
}

test "whatever is written around a booked row, the chart is refused or else keeps its stays" {
  before = each("", "#", " # ", "## closed ", ">", "-", "\u{200f}#")
  after = each("", " leak", "#", " | until June", " [sic] |", "\u{200f}", "\u{a0}.", " 漏水")
  season = chart.read(samples.season).hotel
  for row in rows_of(samples.season)[1..] {
    scribbled = chart.read(samples.season.replace(row, before + row + after)) catch _ { continue }
    expect bookings_in(scribbled.hotel) == bookings_in(season)
  }
}

test "an invisible mark changes no chart's meaning, and is welcome inside any date or name" {
  mark = each("\u{200e}", "\u{200f}", "\u{61c}", "\u{200b}")
  text = samples.season + "#104 |" + "      |".repeat(8)
  plain = chart.read(text).hotel
  for at in 0..text.size {
    hotel = chart.read(text[..at] + mark + text[at..]).hotel catch _ { continue }
    expect hotel.rooms.size == plain.rooms.size and bookings_in(hotel) == bookings_in(plain)
  }

  for name in ["10 May", "13 May", "102", "Kano", "Izmir", "Yusuf"] {
    for at in 0..=name.size {
      hotel = chart.read(text.replace(name, name[..at] + mark + name[at..])).hotel
      expect bookings_in(hotel) == bookings_in(plain)
      for day, date in hotel.dates { expect date.is_same_day(plain.dates[day]) }
    }
  }
}

// Any of the parts, in any order, that take just so many columns.
fn jumble(parts: [Text], width: Size, edit rng: random.Rng) -> Text {
  var text = ""
  while columns_of(text).size < width {
    longer = text + parts[rng.below(parts.size)]
    if columns_of(longer).size <= width { text = longer }
  }

  text
}

// A comment or a ruler, kept in pieces, so that it can be written out for cells of any width.
data Note { before: Text, mark: Text, cells: List<Text>, after: Text }

fn note_at_random(margin_width: Size, grid: Grid, edit rng: random.Rng) -> Note {
  is_ruler = rng.below(3) == 0
  parts: List<Text> = if is_ruler {
    ["-", "-", " ", "+"]
  } else {
    ["Mon", "9", " ", " ", "|", "+", "-", "马", "عُ", "\u{200f}", "\u{a0}"]
  }

  before = jumble([" ", "\u{a0}", "\u{3000}"], rng.below(3), edit rng)
    + if is_ruler { "-" } else { "#" }
  Note {
    before: before + jumble(parts, margin_width - columns_of(before).size, edit rng),
    mark: if is_ruler { "+" } else { "|" },
    cells: List.filled_by(grid.days, _ => jumble(parts, grid.cell_width, edit rng)),
    after: jumble(parts, rng.below(9), edit rng).trim_end(),
  }
}

fn Note.written(self, gain: Size) -> Text {
  (left, right) = if @mark == "+" {
    ("", "-".repeat(gain))
  } else {
    (" ".repeat(gain / 2), " ".repeat(gain.ceil_div(2)))
  }

  @before + @mark + @cells.map(cell => left + cell + right + @mark).join("") + @after
}

// The guest stays for the first night, so a long name widens the cells.
fn redraw_with_guest(original: Chart, name: Str) -> Text {
  span = Span { arrival: 0, departure: 1 }
  stay = Stay { name, room: 0, span, group: none, is_checked_in: false }
  redraw(original, Hotel { ..original.hotel, stays: [stay] })
}

test "a note that lined up keeps its words under each date, and no other line changes" (seed: u32) {
  var rng = random.new(seed)
  written = lined_up_chart(2 + rng.below(4), edit rng)
  grid = chart.read(written).grid
  dividers = columns_with(written.lines()[0], "|")

  // Each line is given with its note, if that lines up. Half of the notes are one column out.
  var lines: List<(Text, Note?)> = written.lines().map(line => (copy line, none))
  for _ in 0..8 {
    var note = note_at_random(dividers[0], grid, edit rng)
    is_out = rng.below(2) == 0
    if is_out { note.cells[rng.below(grid.days)].add(" ") }
    line = note.written(0)
    if is_out and Set.of(columns_with(line, note.mark)).has_all(Set.of(dividers)) { continue }
    lines.insert(rng.below(lines.size + 1), (line, if is_out { none } else { note }))
  }

  original = chart.read(lines.map(((line, _)) => line).join("\n"))
  drawn = redraw_with_guest(original, "x".repeat(rng.below(40)))
  gain = chart.read(drawn).grid.cell_width - grid.cell_width

  expect drawn.lines().size == lines.size
  for at, (line, lined_up) in lines {
    if lined_up is some(note) {
      expect drawn.lines()[at] == note.written(gain)
    } else if not rows_of(written).has(line) {
      expect drawn.lines()[at] == line
    }
  }
}

test "a line with the wrong marks under the dates isn't widened" {
  line = each("#-----+------+------+", "floor +------+------+")
  original = chart.read("room  |10 May|11 May|\n{line}\nfloor 1\n101   |      |      |")
  expect redraw_with_guest(original, "Surabaya").lines()[..2]
    == ["room  | 10 May  | 11 May  |", line]
}

test "a chart with any comment is refused, or else reads back at any width" (seed: u32) {
  var rng = random.new(seed)
  parts: List<Text> = [" ", "x", "|", "|", "[", `{`, "马", "\u{200f}"]
  for _ in 0..10 {
    margin = "#" + jumble(parts, 4, edit rng)
    cells = List.filled_by(2, _ => jumble(parts, 6, edit rng) + "|").join("")
    rest = if rng.below(2) == 0 { "|{cells} note" } else { jumble(parts, rng.below(40), edit rng) }
    text = "room |10 May|11 May|\nfloor 1\n101  |      |      |\n{margin}{rest}"
    original = chart.read(text) catch _ { continue }
    for size in 0..20 {
      drawn = redraw_with_guest(original, "x".repeat(size))
      expect chart.read(drawn).hotel.stays.map(stay => stay.name.size) == [size]
    }
  }
}
