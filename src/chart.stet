// A whole chart: its row of dates, its floors, its rooms and its list of one-floor groups.
part proofs/chart

import unicode
import ./bars { Bar, Grid }
import ./dates { Date }
import ./hotel { Group, Hotel, Room, RoomType, Stay }
import ./labels { Label }
import ./line_kinds
import ./names
import ./notation
import ./old_report
import ./safety

// What's needed to draw a line again. A row's margin is the part before its first `|`.
pub type Line =
  | heading(Text)
  | comment(Text)
  | ruler(Text)  // or a blank line
  | dates(margin: Text)
  | room(margin: Text, room: Size)
  | marks

pub type Chart {
  pub readonly hotel: Hotel,
  pub readonly grid: Grid,
  pub readonly lines: List<Line>,
}

pub data BadChart { line_number: Int?, message: Text }

data MarkedGroup { name: Text, line_number: Int }

type Reader {
  hotel: Hotel = Hotel {},
  grid: Grid? = none,
  lines: List<Line> = [],
  line_number: Int = 0,
  room_keys: Set<Text> = Set(),
  floor_keys: Set<Text> = Set(),
  groups_by_key: Map<Text, Size> = Map(),
  marked: List<MarkedGroup> = [],
  crossed_out_heading: Int? = none,  // its line's number, until the next real heading
  first_room_line: Int? = none,
}

pub fn read(text: Str) -> Chart {
  claim if succeeds {
    notation.is_hotel_of(result.grid, result.hotel, text.trim_prefix("\u{feff}").lines())
  }

  claim if succeeds { safety.no_night_shared(result.hotel.stays) }
  claim if succeeds { safety.groups_together(result.hotel) }

  lines = text.trim_prefix("\u{feff}").lines()
  var reader = Reader {}
  for at, line in lines {
    // At each line, the hotel is the one that the lines above it show.
    invariant has_read(reader.grid, reader.hotel, lines[..at])

    spec before = reader
    reader.read_line(line)
    proof one_more_line(before, lines, at, reader)
  }

  grid = reader.grid else fail BadChart { line_number: none, message: "there's no row of dates" }
  if reader.hotel.rooms.is_empty() {
    fail BadChart { line_number: none, message: "there are no rooms" }
  }

  reader.apply_marks()

  if safety.find_split_group(reader.hotel) is some(group) {
    name = reader.hotel.groups[group].name
    fail BadChart {
      line_number: none,
      message: "{name} is marked for one floor, but is on several",
    }
  }

  Chart { hotel: reader.hotel, grid, lines: reader.lines }
}

fn Reader.mistake(self, message: Str) -> BadChart {
  BadChart { line_number: @line_number, message }
}

fn Reader.read_line(edit self, written: Str) {
  claim if succeeds { is_step(old self, written, self) }

  @line_number += 1
  line = written.trim_end()
  content = unicode.trim(written)
  kind = line_kinds.kind_of(content)

  // A quoted line is never printed again, so it may have any character.
  if kind is not :quoted(_) and not line.char_list().all(c => names.is_printable(c)) {
    fail @mistake("there's a tab or another control character")
  }

  match kind {
    :quoted(words) => @skip_old_report(words)
    :heading(floor) => @read_heading(line, floor)
    :ruler => @lines.push(:ruler(line))
    :comment => @read_comment(line, content)
    :row(cells) => {
      // The spaces that begin a margin are what keeps its row in line with the others.
      (margin, _) = written.cut('|')
      if @grid is some(grid) { @read_room(margin, cells, grid) } else { @read_dates(margin, cells) }
    }
    :marks(list) => @read_marks(list)
    :overlong_heading => fail @mistake(
      "a heading is `floor` and one word, "
        + "so write it like `floor 3-east`, or make the line a # comment"
    )
    :unknown => fail @mistake("expected a row of cells, `floor NAME`, `one floor:` or a # comment")
  }
}

fn Reader.skip_old_report(self, words: Str) {
  if not old_report.has_line(words, @hotel.stays) {
    fail @mistake("only a report's lines begin with >, so remove it, or make the line a # comment")
  }
}

fn Reader.read_heading(edit self, line: Str, floor: Str) {
  if not @floor_keys.add(names.key(floor)) { fail @mistake("floor {floor} is on the chart twice") }
  @hotel.floors.push(floor)
  @crossed_out_heading = none
  @lines.push(:heading(line))
}

fn Reader.read_comment(edit self, line: Str, content: Str) {
  // This may be a room named like #101, whose stays would be lost if it passed for a comment.
  if @grid is some(grid) and line_kinds.has_booked_cells(content, grid) {
    fail @mistake("a row with bars can't begin with #, which makes it a comment")
  }

  if line_kinds.is_crossed_out_heading(content) { @crossed_out_heading = @line_number }
  @lines.push(:comment(line))
}

fn Reader.read_dates(edit self, margin: Str, row: Str) {
  // The only guards in `parse` are on the value of two digits.
  claim never panics except [dates.parse]

  inner = row.strip_suffix("|") else fail @mistake("the row of dates has to end with a |")
  cells = inner.split('|').list()
  cell_width = names.width(cells[0])
  for cell in cells {
    date = dates.parse(cell) else fail @mistake("`{cell}` isn't a date like `12 May`")
    if names.width(cell) != cell_width {
      fail @mistake("the cell of {date.label} isn't as wide as the first")
    }

    @add_date(date)
  }

  if cell_width < 2 {
    fail @mistake("a cell needs at least two columns, for its morning and its afternoon")
  }

  @grid = Grid { days: cells.size, cell_width }
  @lines.push(:dates(margin))
}

fn Reader.add_date(edit self, take date: Date) {
  if @hotel.dates.any(other => other.is_same_day(date)) {
    fail @mistake("{date.label} is on the chart twice")
  }

  if @hotel.dates.last() is some(previous) and not date.can_follow(previous) {
    fail @mistake("{date.label} isn't the day after {previous.label}")
  }

  @hotel.dates.push(date)
}

fn Reader.read_room(edit self, margin: Str, row: Str, grid: Grid) {
  claim if succeeds {
    adds_room(old @hotel, @hotel)
      and notation.is_room_of(@hotel.room_types, @hotel.rooms[@hotel.rooms.size - 1], margin)
      and notation.are_bars_of(grid, added_bars(old @hotel, @hotel), row.char_list())
  }

  label = labels.split(margin)
  name = label.name
  key = names.key(name)
  if key.is_empty() { fail @mistake("the room has no name") }
  if line_kinds.is_other_than_room(margin, key) {
    fail @mistake("`{name}` isn't a room, so its line can't have cells")
  }

  // The chart can't say whether this room is on that floor, or on the one above.
  if @crossed_out_heading is some(line_number) {
    fail BadChart {
      line_number,
      message: "this comment looks like the heading of the rooms below it, "
        + "so remove the #, or add a word to make it a note",
    }
  }

  if @hotel.floors.is_empty() {
    fail @mistake("room {name} needs a line like `floor 1` above it")
  }

  room_type = @read_type(label)
  if not @room_keys.add(key) { fail @mistake("room {name} is on the chart twice") }

  drawn = grid.read_row(row) catch e {
    place = if e.day is some(day) { ", {@hotel.dates[day].label}" } else { "" }
    fail @mistake("room {name}{place}: {e.flaw.message}")
  }

  room = @hotel.rooms.size
  @hotel.rooms.push(Room { name, floor: @hotel.floors.size - 1, room_type })
  if room == 0 { @first_room_line = @line_number }
  for at, bar in drawn {
    invariant added_bars(old @hotel, @hotel) == drawn[..at]
    invariant every i in (old @hotel).stays.size..@hotel.stays.size { @hotel.stays[i].room == room }

    @add_stay(bar, room)
  }

  @lines.push(:room(margin, room))
}

// Adds the type if it's new.
fn Reader.read_type(edit self, label: Label) -> Size {
  if label.has_bad_type() {
    fail @mistake("a room's type can't be blank, or have a comma or a parenthesis in it")
  }

  name = label.room_type else {
    if @hotel.has_types() { fail lacks_type(label.name, @line_number) }
    return 0
  }

  if not @hotel.has_types() and @hotel.rooms.first() is some(first) {
    fail lacks_type(first.name, @first_room_line)
  }

  key = names.key(name)
  if @hotel.find_type(key) is some(known) { return known }
  @hotel.room_types.push(RoomType { name, key })
  @hotel.room_types.size - 1
}

fn lacks_type(room_name: Str, line_number: Int?) -> BadChart {
  BadChart { line_number, message: "room {room_name} needs a type, since other rooms have one" }
}

fn Reader.add_stay(edit self, bar: Bar, room: Size) {
  group: Size? = if bar.is_braced { @group_named(bar.name) } else { none }
  @hotel.stays.push(Stay {
    name: bar.name,
    room,
    span: bar.span,
    group,
    is_checked_in: bar.is_checked_in,
  })
}

// Adds the group if it's new.
fn Reader.group_named(edit self, name: Str) -> Size {
  group = @groups_by_key.get_or_insert(names.key(name), @hotel.groups.size)
  if group == @hotel.groups.size { @hotel.groups.push(Group { name, is_one_floor: false }) }
  group
}

fn Reader.read_marks(edit self, list: Str) {
  var rest = unicode.trim(list)
  while not rest.is_empty() {
    some((name, some(after))) = rest.strip_prefix(`{`).map(opened => opened.cut('}'))
      else fail @mistake(`expected names in braces, like {Kano} {Java}`)
    @marked.push(MarkedGroup { name, line_number: @line_number })
    rest = unicode.trim(after)
  }

  if not @lines.has(:marks) { @lines.push(:marks) }
}

// A name that matches no group is refused, since a misspelling would leave a group unprotected.
fn Reader.apply_marks(edit self) {
  for mark in @marked {
    group = @groups_by_key.get(names.key(mark.name)) else fail BadChart {
      line_number: mark.line_number,
      message: "no bar in braces is named {mark.name}",
    }

    @hotel.groups[group].is_one_floor = true
  }
}
