import ./plan
import ./report
import ./samples

// The README's example: Idris and one of Kano's rooms move, and Java takes 201 and 203.
fn example() -> (Chart, Hotel, Text) {
  original = chart.read(samples.season)
  request = samples.request(2, 3, 7, is_one_floor: true)
  approved = plan.approve(original.hotel, request, [0, 0, 1, 2, 2, 3, 1, 4, 4, 5, 3, 5])
    else panic("the plan is sound")
  (original, approved.hotel, report.render(original, request, :fits(approved, true)))
}

test "a chart that differs from the plan in any way is caught" {
  (original, planned, printed) = example()
  expect shows_hotel(printed, original, planned)

  (right, wrong) = each(
    ("[Bilal=======]", "   |      |   "),
    ("102  |      |", "102  |[=]   |"),
    ("[Bilal=======]", "[Bilal]   |   "),
    ("|   [Bilal=======]", "|      |   [Bilal]"),
    ("[Bilal=======]", "[Bila========]"),
    ("[Bilal=======]", "[Bilal#######]"),
    ("[Amin###########]", "[Amin===========]"),
    ("[Bilal=======]", `{Bilal=======}`),
    (`{Izmir#######}   |      |`, "[Izmir#######]   |      |"),
    (`{Kano} {Java}`, `{Kano}`),
    (`{Kano} {Java}`, `{Kano} {Java} {Izmir}`),
    ("floor 2", "floor 3"),
    ("202  |", "204  |"),
    ("202  |", "202 |"),
    ("room |", "room|"),
    ("May|", "Jun|"),
    ("[Bilal=======]", "[Bilal======]"),
  )

  expect not shows_hotel(printed.replace(right, wrong), original, planned)
}

test "a chart of another plan is caught" {
  (original, planned, printed) = example()
  var swapped = copy planned
  swapped.stays[2].room = 5
  swapped.stays[9].room = 1
  expect not shows_hotel(printed, original, swapped)
  expect not shows_hotel(samples.season, original, planned)
}

test "two groups that are drawn as one are caught" {
  (original, planned, printed) = example()
  var split = copy planned
  split.groups.push(planned.groups[1])
  split.stays[7].group = planned.groups.size
  expect not shows_hotel(printed, original, split)
}
