const grid = Grid { days: 3, cell_width: 6 }

fn spans(row: Str) -> List<(Int, Int)> {
  grid.read_row(row).map(bar => (bar.span.arrival, bar.span.departure))
}

test "half cells give the days of arrival and departure" {
  expect spans("      |      |      |") == []
  expect spans("   [Ali==][Omar=]   |") == [(0, 1), (1, 2)]
  expect spans("     [A]    [O]     |") == [(0, 1), (1, 2)]
  expect spans("   [Al|======|==]   |") == [(0, 2)]
}

test "a bar can run off either edge" {
  expect spans("[#]   |      |   [=]|") == [(-1, 0), (2, 3)]
  expect spans("[Ali===============]|") == [(-1, 3)]
}

test "braces mark a group, and # a guest who has checked in" {
  [first, second] = grid.read_row(`   {Kano#}[=A B=]   |`) else panic("two bars")
  expect first.name == "Kano" and first.is_braced and first.is_checked_in
  expect second.name == "A B" and not second.is_braced and not second.is_checked_in
}

test "columns are counted as a terminal shows them" {
  expect spans("   [عُمَر==][马丽=]   |") == [(0, 1), (1, 2)]
}

test "a badly drawn row is refused, with the day of the flaw" {
  expect spans(each("", "      |      |", "      |      |       |")) fails BadRow {
    flaw: :wrong_length,
    ..,
  }

  expect spans("      | x    |      |") fails BadRow { flaw: :stray_mark, day: 1 }
  expect spans("      |     |       |") fails BadRow { flaw: :stray_mark, day: 1 }
  expect spans("   [Ali===[Omar=]   |") fails BadRow { flaw: :not_closed, day: 0 }
  expect spans("      |   [Omar=====|") fails BadRow { flaw: :not_closed, day: 1 }
  expect spans(`   {Ali==]   |      |`) fails BadRow { flaw: :mismatched, day: 0 }
  expect spans("      |  [Omar==]   |") fails BadRow { flaw: :bad_arrival, day: 1 }
  expect spans("      [Omar=====]   |") fails BadRow { flaw: :bad_arrival, day: 0 }
  expect spans("   [Ali===]  |      |") fails BadRow { flaw: :bad_departure, day: 1 }
  expect spans("   [A=B==]   |      |") fails BadRow { flaw: :bad_name, day: 0 }
  expect spans(`   {=====}   |      |`) fails BadRow { flaw: :nameless_group, day: 0 }
}

test "two bars can't run off the same edge" {
  wide = Grid { days: 2, cell_width: 12 }
  expect wide.read_row("[A][B=============]      |") fails BadRow { flaw: :shared_night, day: 0 }
  expect wide.read_row("            |      [A][B]|") fails BadRow { flaw: :shared_night, day: 1 }
  expect wide.read_row("[A]   [B==========][C===]|").size == 3
}
