// Draws a chart again, with other stays in its rooms.
import ./bars { Bar, Grid }
import ./chart { Chart }
import ./hotel { Hotel }
import ./names

// The hotel has the chart's own rooms and dates.
pub fn redraw(original: Chart, hotel: Hotel) -> Text {
  rows = bars_by_room(hotel)
  var grid = original.grid
  for row in rows {
    for bar in row { grid.widen_for(bar) }
  }

  marks = draw_marks(hotel)
  var text = ""
  for line in original.lines {
    text.add(match line {
      :kept(kept) => kept
      :dates(margin) => "{margin}|{draw_dates(hotel, grid)}"
      :room(margin, room) => "{margin}|{grid.draw_row(rows[room])}"
      :marks => marks else ""
    })

    text.push('\n')
  }

  if marks is some(line) and not original.lines.has(:marks) { text.add("{line}\n") }
  text
}

fn bars_by_room(hotel: Hotel) -> List<List<Bar>> {
  var rows = List.filled(hotel.rooms.size, List<Bar>())
  for stay in hotel.stays {
    rows[stay.room].push(Bar {
      name: stay.name,
      span: stay.span,
      is_braced: stay.group is not none,
      is_checked_in: stay.is_checked_in,
    })
  }

  for edit row in rows { row.sort_by(bar => bar.span.arrival) }
  rows
}

fn draw_dates(hotel: Hotel, grid: Grid) -> Text {
  var row = ""
  for date in hotel.dates {
    spare = grid.cell_width - names.width(date.label)
    row.add(" ".repeat(spare / 2) + date.label + " ".repeat(spare - spare / 2) + "|")
  }

  row
}

fn draw_marks(hotel: Hotel) -> Text? {
  marked = hotel.groups.filter(group => group.is_one_floor).map(group => " \{{group.name}}")
  if marked.is_empty() { none } else { chart.marks_prefix + marked.join("") }
}
