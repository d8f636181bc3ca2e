// Reads `--rooms`. It's a number, or on a chart with types, a list like `2 quad, 1 double`.
import ./hotel { Hotel, RoomCount, Want }
import ./names

pub data BadWants { message: Text }

data Entry { count: RoomCount, type_name: Text }

pub fn read(hotel: Hotel, typed: Str) -> List<Want> {
  claim if succeeds { are_listed(hotel, result, typed) }

  if not hotel.has_types() { return [Want { room_type: 0, count: read_count(typed) }] }

  var wants = List<Want>()
  for written in typed.split(',').list() {
    entry = parse_entry(written) else fail mistake(
      hotel,
      "needs a count of at least 1 and then a type, with a comma before each further count",
    )

    room_type = hotel.find_type(names.key(entry.type_name))
      else fail mistake(hotel, "has the unknown type `{entry.type_name}`")
    if wants.any(want => want.room_type == room_type) {
      fail mistake(hotel, "has the type `{entry.type_name}` twice")
    }

    wants.push(Want { room_type, count: entry.count })
  }

  wants
}

// There's a want for each entry, in the same order, and no type has two.
pub spec fn are_listed(hotel: Hotel, wants: [Want], typed: Str) -> Bool {
  if not hotel.has_types() {
    return wants.size == 1 and wants[0].room_type == 0 and typed.to_int() == Int(wants[0].count)
  }

  entries = typed.split(',').list()
  wants.size == entries.size
    and wants.all_distinct(want => want.room_type)
    and every at, want in wants {
      parse_entry(entries[at]) is some(entry)
        and entry.count == want.count
        and hotel.room_types.get(want.room_type) is some(room_type)
        and room_type.key == names.key(entry.type_name)
    }
}

fn parse_entry(written: Str) -> Entry? {
  words = names.words(written)
  if words.size < 2 { return none }
  Entry { count: try RoomCount.of(try words[0].to_int()), type_name: words[1..].join(" ") }
}

fn mistake(hotel: Hotel, flaw: Str) -> BadWants {
  known = hotel.room_types.map(room_type => room_type.name).join(", ")
  BadWants { message: "--rooms {flaw}. The chart's types are: {known}" }
}

// Mistakes are worded as cli words them for `--effort`. It can't read `--rooms` itself, since only
// the chart says whether that's a number or a list.
fn read_count(typed: Str) -> RoomCount {
  number = typed.to_int() else {
    digits = typed.trim_prefix("-")
    is_huge = not digits.is_empty() and digits.bytes.all(b => b.is_digit())
    flaw = if is_huge { "is out of range" } else { "has to be an integer" }
    fail BadWants { message: "--rooms {flaw} (see --help)" }
  }

  RoomCount.of(number) else fail BadWants { message: "--rooms must be at least 1 (see --help)" }
}
