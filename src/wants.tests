import ./chart
import ./samples

fn refusal(text: Str, typed: Str) -> Text {
  hotel = chart.read(text).hotel
  _ = read(hotel, typed) catch e { return e.message }
  panic("it was accepted")
}

test "a list keeps its order, and its types match as other names do" {
  typed = each("12 Haram view, 1 quad", " 12\u{a0}haram  VIEW ,1 Qu\u{200e}ad\u{200f}")
  expect read(chart.read(samples.types).hotel, typed)
    == [Want { room_type: 2, count: 12 }, Want { room_type: 0, count: 1 }]
}

test "a type may begin with a number" {
  hotel = chart.read(samples.types.replace("double", "2 beds")).hotel
  expect read(hotel, "1 2 beds") == [Want { room_type: 1, count: 1 }]
  expect read(hotel, "2 beds") fails BadWants { .. }
}

const known = "The chart's types are: quad, double, Haram view"

test "a plain number or a malformed list is refused, with the chart's types" {
  typed = each(
    "2",
    "0",
    "",
    ",",
    "quad",
    "2quad",
    "quad 2",
    "0 quad",
    "-1 quad",
    "1.5 quad",
    "1 quad,",
    ", 1 quad",
    "1 quad,, 1 double",
    "1 quad, 2",
    "99999999999999999999 quad",
  )

  expect refusal(samples.types, typed)
    == "--rooms needs a count of at least 1 and then a type, "
      + "with a comma before each further count. {known}"
}

test "a type that the chart lacks, or that's given twice, is refused" {
  expect refusal(samples.types, "1 quad, 2 quads")
    == "--rooms has the unknown type `quads`. {known}"
  expect refusal(samples.types, "1 quad 1 double")
    == "--rooms has the unknown type `quad 1 double`. {known}"
  expect refusal(samples.types, "1 quad, 1 double, 2 QUAD")
    == "--rooms has the type `QUAD` twice. {known}"
}

test "a chart without types takes only a number" {
  expect read(chart.read(samples.season).hotel, each("2", "02", "+2"))
    == [Want { room_type: 0, count: 2 }]
  expect refusal(samples.season, each("2 quad", "2,", " 2", "", "-"))
    == "--rooms has to be an integer (see --help)"
  expect refusal(samples.season, each("0", "-1")) == "--rooms must be at least 1 (see --help)"
  expect refusal(samples.season, each("", "-") + "9".repeat(20))
    == "--rooms is out of range (see --help)"
}
