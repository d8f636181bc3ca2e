import random
import ./hotel { Span, Stay }
import ./samples

test "an unchanged chart is drawn as it was written" {
  original = chart.read(samples.season)
  expect redraw(original, original.hotel) == samples.season
}

test "the cells widen for a name that doesn't fit" {
  original = samples.empty_chart([1], 2)
  stay = Stay {
    name: "Surabaya",
    room: 0,
    span: Span { arrival: 0, departure: 1 },
    group: none,
    is_checked_in: false,
  }

  expect redraw(original, Hotel { ..original.hotel, stays: [stay] }).lines()
    == ["room| 10 May  | 11 May  |", "floor 1", "101 |    [Surabaya]     |"]
}

test "whatever is drawn reads back the same" (seed: u32) {
  var rng = random.new(seed)
  original = samples.empty_chart([2, 3], 1 + rng.below(9))
  booked = samples.book_at_random(original.hotel, edit rng)
  expect chart.read(redraw(original, booked)).hotel == booked
}

test "a chart with any one character changed is refused, or else survives redrawing" {
  replacement = each("", " ", "[", "]", `{`, "}", "|", "#", "x", "\n", ">", "\u{301}", "马")
  for at in 0..samples.season.size {
    damaged = chart.read(samples.season[..at] + replacement + samples.season[at + 1..]) catch _ {
      continue
    }

    expect chart.read(redraw(damaged, damaged.hotel)).hotel == damaged.hotel
  }
}
