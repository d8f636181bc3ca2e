// One room's row of the chart, to the right of the `|` that follows the room's name.
//
// Each day is a cell and then a `|`. A cell's left half is the morning, and the rest is the
// afternoon. A bar opens on the afternoon of its arrival, and closes on the morning of its
// departure.
import unicode
import ./hotel { Span }
import ./names
import ./notation

pub data Grid { days: Size, cell_width: Size } where days >= 1, cell_width >= 2

pub data Bar { name: Text, span: Span, is_braced: Bool, is_checked_in: Bool }

pub table Flaw   | message: Str {
  wrong_length   | "the row doesn't end with a | under the last | of the dates"
  stray_mark     | "there's a mark outside any bar, or a | that's out of line"
  not_closed     | "a bar isn't closed before the next one opens or the row ends"
  mismatched     | "a bar has a brace at one end and a bracket at the other"
  bad_arrival    | "a bar has to open in the right half of a cell, the afternoon"
  bad_departure  | "a bar has to close in the left half of a cell, the morning"
  shared_night   | "two bars run off the same edge of the chart, so they share a night"
  bad_name       | "a bar's name has a =, # or | inside it"
  nameless_group | "a bar in braces needs its group's name"
}

pub data BadRow { flaw: Flaw, day: Size? }

type Place = morning | afternoon | divider

// A character, and the column where it begins.
data Mark { char: Char, column: Size }

fn Grid.width(self) -> Size { @days * (@cell_width + 1) }

fn Grid.day_at(self, column: Size) -> Size { column / (@cell_width + 1) }

fn Grid.place_at(self, column: Size) -> Place {
  offset = column % (@cell_width + 1)
  if offset < @cell_width / 2 {
    :morning
  } else if offset < @cell_width {
    :afternoon
  } else {
    :divider
  }
}

fn Grid.flaw_at(self, mark: Mark, flaw: Flaw) -> BadRow {
  BadRow { flaw, day: @day_at(mark.column) }
}

// A row, without whatever runs on past the last `|` of the dates.
pub fn Grid.under_dates(self, row: Str) -> Text {
  var kept = "", column = 0
  for char in row.chars {
    if column >= @width() { break }
    kept.push_char(char)
    column += unicode.char_width(char)
  }

  kept
}

pub spec fn are_in_order(bars: [Bar]) -> Bool {
  every i in 0..bars.size {
    every j in 0..i { bars[j].span.departure <= bars[i].span.arrival }
  }
}

// Returns the row's bars from left to right.
pub fn Grid.read_row(self, row: Str) -> List<Bar> {
  claim if succeeds { notation.are_bars_of(self, result, row.char_list()) }
  claim if succeeds { are_in_order(result) }

  if names.width(row) != @width() or not row.ends_with("|") {
    fail BadRow { flaw: :wrong_length, day: none }
  }

  chars = row.char_list()
  var bars = List<Bar>(), opener: Mark? = none, inside = "", column: Size = 0
  spec var opened_at = 0
  for at, char in chars {
    invariant column == notation.column_of(chars, at) and are_in_order(bars)
    invariant bars.size + Int(opener is not none) == notation.bar_count(chars[..at])
    invariant every i in 0..(if opener is none { at } else { opened_at }) {
      notation.agrees_at(self, bars, chars, i)
    }

    invariant if inside.has('#') { opener is not none and notation.has_hash(chars, bars.size) }
    invariant if opener is some(start) { is_open(chars, opened_at, at, start, bars.size, inside) }

    mark = Mark { char, column }
    column += unicode.char_width(char)
    if opener is some(start) {
      match char {
        '[' | '{' => fail @flaw_at(start, :not_closed)
        ']' | '}' => {
          bar = @read_bar(start, inside, mark)
          if bars.last() is some(previous) and bar.span.arrival < previous.span.departure {
            fail @flaw_at(start, :shared_night)
          }

          bars.push(bar)
          opener = none
          inside.clear()
        }
        else => inside.push_char(char)
      }
    } else if char is '[' | '{' {
      opener = mark
      spec opened_at = at
    } else if not @is_background(mark) {
      fail @flaw_at(mark, :stray_mark)
    }
  }

  if opener is some(start) { fail @flaw_at(start, :not_closed) }
  bars
}

// The bar of this rank opens at `first`, and is still open at `end`.
spec fn is_open(chars: [Char], first: Int, end: Int, opener: Mark, rank: Int, inside: Str) -> Bool {
  0 <= first < end <= chars.size
    and opener.char == chars[first]
    and opener.char is '[' | '{'
    and opener.column == notation.column_of(chars, first)
    and notation.bar_count(chars[..first]) == rank
    and every at in first + 1..end {
      chars[at] is not '[' | '{' | ']' | '}'
        and notation.bar_count(chars[..at]) == rank + 1
        and (chars[at] != '#' or inside.has('#'))
    }
}

fn Grid.is_background(self, mark: Mark) -> Bool {
  if mark.char == '|' { return @place_at(mark.column) is :divider }
  mark.char.is_space() or unicode.is_default_ignorable(mark.char)
}

fn Grid.read_bar(self, opener: Mark, inside: Str, closer: Mark) -> Bar {
  claim if succeeds {
    result.is_braced == (opener.char == '{')
      and result.is_checked_in == inside.has('#')
      and notation.is_arrival(self, opener.column, result.span.arrival)
      and notation.is_departure(self, closer.column, result.span.departure)
  }

  is_braced = opener.char == '{'
  if is_braced != (closer.char == '}') { fail @flaw_at(opener, :mismatched) }

  name = unicode.trim_where(inside, c => c.is_space() or c is '=' | '#' | '|')
  if not names.can_be_drawn(name) { fail @flaw_at(opener, :bad_name) }
  if is_braced and names.key(name).is_empty() { fail @flaw_at(opener, :nameless_group) }

  span = Span { arrival: @arrival_at(opener), departure: @departure_at(closer) }
  Bar { name, span, is_braced, is_checked_in: inside.has('#') }
}

// A bar that covers the first morning began before the chart.
fn Grid.arrival_at(self, opener: Mark) -> Int {
  day = @day_at(opener.column)
  match @place_at(opener.column) {
    :afternoon => day
    :morning if day == 0 => -1
    else => fail @flaw_at(opener, :bad_arrival)
  }
}

// A bar that covers the last afternoon goes on after the chart.
fn Grid.departure_at(self, closer: Mark) -> Int {
  day = @day_at(closer.column)
  match @place_at(closer.column) {
    :morning => day
    :afternoon if day == @days - 1 => @days
    else => fail @flaw_at(closer, :bad_departure)
  }
}

// The column where a day's afternoon begins, or the chart's edge for a day that's beyond it.
fn Grid.noon(self, day: Int) -> Size {
  if day < 0 { return 0 }
  if day >= @days { return @width() - 1 }
  day * (@cell_width + 1) + @cell_width / 2
}

// The columns that are left for = or # once a bar's ends and name are drawn.
fn Grid.fill_width(self, bar: Bar) -> Int {
  @noon(bar.span.departure) - @noon(bar.span.arrival) - 2 - names.width(bar.name)
}

// Without a # a checked-in guest would be read back as a future one.
fn Grid.can_draw(self, bar: Bar) -> Bool { @fill_width(bar) >= Int(bar.is_checked_in) }

// Names are never cut short, since they're what ties a group together.
pub fn Grid.widen_for(edit self, bar: Bar) {
  while not @can_draw(bar) { @cell_width += 1 }
}

// The bars have to be in order, and the grid wide enough for each.
pub fn Grid.draw_row(self, bars: [Bar]) -> Text {
  var row = "", column: Size = 0
  for bar in bars {
    row.add(@draw_gap(column, @noon(bar.span.arrival)))
    row.add(@draw_bar(bar))
    column = @noon(bar.span.departure)
  }

  row + @draw_gap(column, @width())
}

fn Grid.draw_gap(self, start: Size, end: Size) -> Text {
  var gap = ""
  for column in start..end {
    gap.push(if @place_at(column) is :divider { '|' } else { ' ' })
  }

  gap
}

fn Grid.draw_bar(self, bar: Bar) -> Text {
  fill = if bar.is_checked_in { "#" } else { "=" }
  inside = bar.name + fill.repeat(@fill_width(bar))
  if bar.is_braced { "\{{inside}}" } else { "[{inside}]" }
}
