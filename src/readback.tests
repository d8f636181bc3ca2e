import ./plan
import ./report
import ./samples

fn java() -> Request { samples.request(2, 3, 7, is_one_floor: true) }

// The README's example: Idris and one of Kano's rooms move, and Java takes 201 and 203.
fn example() -> (Chart, Hotel, Text) {
  original = chart.read(samples.season)
  approved = plan.approve(original.hotel, java(), [0, 0, 1, 2, 2, 3, 1, 4, 4, 5, 3, 5])
    else panic("the plan is sound")
  (original, approved.hotel, report.render(original, java(), :fits(approved, true)))
}

test "a chart that differs from the plan in any way is caught" {
  (original, planned, printed) = example()
  expect shows_hotel(printed, original, planned)

  (right, wrong) = each(
    ("[Bilal=======]", "   |      |   "),
    ("102  |      |", "102  |[=]   |"),
    ("[Bilal=======]", "[Bilal]   |   "),
    ("|   [Bilal=======]", "|      |   [Bilal]"),
    ("[Bilal=======]", "[Bila========]"),
    ("[Bilal=======]", "[Bilal#######]"),
    ("[Amin###########]", "[Amin===========]"),
    ("[Bilal=======]", `{Bilal=======}`),
    (`{Izmir#######}   |      |`, "[Izmir#######]   |      |"),
    (`{Kano} {Java}`, `{Kano}`),
    (`{Kano} {Java}`, `{Kano} {Java} {Izmir}`),
    ("floor 2", "floor 3"),
    ("202  |", "204  |"),
    ("202  |", "202 |"),
    ("room |", "room|"),
    ("May|", "Jun|"),
    ("[Bilal=======]", "[Bilal======]"),
  )

  expect not shows_hotel(printed.replace(right, wrong), original, planned)
}

test "a chart of another plan is caught" {
  (original, planned, printed) = example()
  var swapped = copy planned
  swapped.stays[2].room = 5
  swapped.stays[9].room = 1
  expect not shows_hotel(printed, original, swapped)
  expect not shows_hotel(samples.season, original, planned)
}

test "two groups that are drawn as one are caught" {
  (original, planned, printed) = example()
  var split = copy planned
  split.groups.push(planned.groups[1])
  split.stays[7].group = planned.groups.size
  expect not shows_hotel(printed, original, split)
}

test "a report that differs from the plan in any way is caught" {
  (original, planned, printed) = example()
  expect shows_moves(printed, original.hotel, java(), planned)

  idris = ">   201 -> 102  13 May to 16 May  Idris\n"
  (right, wrong) = each(
    (idris, ""),
    (idris, idris.repeat(2)),
    (idris, idris + ">   203 -> 102  11 May to 13 May  Bilal\n"),
    ("201 -> 102", "102 -> 201"),
    ("201 -> 102", "201 -> 103"),
    ("to 16 May", "to 15 May"),
    ("  Idris", "  Yusuf"),
    (`May  {Kano}`, "May  Kano"),
    ("2 moves", "1 move"),
    ("2 moves, the fewest possible:", "Nobody has to move."),
    ("rooms 201, 203", "rooms 201, 202"),
    ("rooms 201, 203", "room 201"),
    ("fits, 13 May", "fits, 12 May"),
    ("\n>", "\n#"),
  )

  expect not shows_moves(printed.replace(right, wrong), original.hotel, java(), planned)
}

test "a wrong type is caught, in the chart or in the report" {
  original = chart.read(samples.types)
  request = samples.for_mix(samples.request(1, 0, 3), [(1, 0)])
  approved = plan.approve(original.hotel, request, [0, 0, 3, 1]) else panic("the plan is sound")
  printed = report.render(original, request, :fits(approved, true))
  for (right, wrong) in [("102 (quad)  ", "102 (double)"), ("Haram view", "Kaaba view")] {
    expect not shows_hotel(printed.replace(right, wrong), original, approved.hotel)
  }

  wrong_report = printed.replace("102 (quad).", each("102.", "102 (double)."))
  expect not shows_moves(wrong_report, original.hotel, request, approved.hotel)
}
