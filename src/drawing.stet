// Draws a chart again, with other stays in its rooms.
import unicode
import ./bars { Bar, Grid }
import ./chart { Chart, Line }
import ./hotel { Hotel }
import ./line_kinds
import ./names

// How the cells grow. The dividers are the columns where the row of dates had a `|`, counted from
// the start of its line.
type Widening { dividers: List<Size>, old_width: Size, grid: Grid }

// The hotel has the chart's own rooms and dates.
pub fn redraw(original: Chart, hotel: Hotel) -> Text {
  rows = bars_by_room(hotel)
  widening = Widening(original, rows)
  marks = draw_marks(hotel)
  var text = ""
  for line in original.lines {
    text.add(match line {
      :heading(heading) => heading
      :comment(comment) => widening.comment(comment)
      :ruler(ruler) => widening.ruler(ruler)
      :dates(margin) => "{margin}|{draw_dates(hotel, widening.grid)}"
      :room(margin, room) => "{margin}|{widening.grid.draw_row(rows[room])}"
      :marks => marks else ""
    })

    text.push('\n')
  }

  if marks is some(line) and not original.lines.has(:marks) { text.add("{line}\n") }
  text
}

fn bars_by_room(hotel: Hotel) -> List<List<Bar>> {
  var rows = List.filled(hotel.rooms.size, List<Bar>())
  for stay in hotel.stays {
    rows[stay.room].push(Bar {
      name: stay.name,
      span: stay.span,
      is_braced: stay.group is not none,
      is_checked_in: stay.is_checked_in,
    })
  }

  for edit row in rows { row.sort_by(bar => bar.span.arrival) }
  rows
}

fn draw_dates(hotel: Hotel, grid: Grid) -> Text {
  var row = ""
  for date in hotel.dates {
    spare = grid.cell_width - names.width(date.label)
    row.add(" ".repeat(spare / 2) + date.label + " ".repeat(spare - spare / 2) + "|")
  }

  row
}

// The least that lets every bar be drawn, and the chart be read again.
fn Widening.new(original: Chart, rows: [List<Bar>]) -> Widening {
  var widening = Widening {
    dividers: divider_columns(original),
    old_width: original.grid.cell_width,
    grid: original.grid,
  }

  for row in rows {
    for bar in row { widening.grid.widen_for(bar) }
  }

  while widening.has_unreadable_comment(original.lines) { widening.grid.cell_width += 1 }
  widening
}

// A comment with a [ in it is refused if it's just as wide as a row, which widening can make it.
fn Widening.has_unreadable_comment(self, lines: [Line]) -> Bool {
  var is_under_dates = false
  for line in lines {
    if line is :dates(_) { is_under_dates = true }
    if is_under_dates
        and line is :comment(comment)
        and line_kinds.has_booked_cells(@comment(comment), @grid) {
      return true
    }
  }

  false
}

fn divider_columns(original: Chart) -> List<Size> {
  some(:dates(margin)) =
    original.lines.first_where(line => line is :dates(_)) else panic("a chart has a row of dates")
  first = names.width(margin)
  List.filled_by(original.grid.days + 1, day => first + day * (original.grid.cell_width + 1))
}

fn Widening.gain(self) -> Size { @grid.cell_width - @old_width }

fn Widening.comment(self, comment: Str) -> Text {
  left = @gain() / 2
  pad_cells(comment, '|', @dividers, " ".repeat(left), " ".repeat(@gain() - left))
}

fn Widening.ruler(self, ruler: Str) -> Text {
  pad_cells(ruler, '+', @dividers, "", "-".repeat(@gain()))
}

// A line has cells only if it has the mark at every divider. Any other is returned as it is.
fn pad_cells(line: Str, mark: Char, dividers: [Size], left: Str, right: Str) -> Text {
  var padded = "", column = 0, found = 0
  for char in line.chars {
    if char == mark and dividers.get(found) == column {
      if found > 0 { padded.add(right) }
      padded.push_char(mark)
      found += 1
      if found < dividers.size { padded.add(left) }
    } else {
      padded.push_char(char)
    }

    column += unicode.char_width(char)
  }

  if found == dividers.size { padded } else { line }
}

fn draw_marks(hotel: Hotel) -> Text? {
  marked = hotel.groups.filter(group => group.is_one_floor).map(group => " \{{group.name}}")
  if marked.is_empty() { none } else { line_kinds.marks_prefix + marked.join("") }
}
