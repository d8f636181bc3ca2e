// Fixed charts and requests that several modules' tests share. The drawn ones are in puzzles.tests.
import ./chart { Chart }
import ./hotel { Group, Request, Span, Stay, Want }

pub const season: Str = embed "../examples/season.txt"
pub const types: Str = embed "../examples/types.txt"

// A chart with no stays, and the given number of rooms on each floor.
pub fn empty_chart(floor_sizes: [Size], days: Size) -> Chart {
  var text = "room|"
  for day in 0..days { text.add("{10 + day} May|") }
  for floor, size in floor_sizes {
    text.add("\nfloor {floor + 1}")
    for room in 0..size {
      text.add("\n{(floor + 1) * 100 + room + 1} |" + "      |".repeat(days))
    }
  }

  chart.read(text)
}

pub fn request(
  room_count: Size,
  arrival: Int,
  departure: Int,
  is_one_floor: Bool = false,
  today: Size = 0,
) -> Request {
  Request {
    group: Group { name: "Java", is_one_floor },
    wants: [Want { room_type: 0, count: room_count }],
    span: Span { arrival, departure },
    today,
  }
}

// The same request for other rooms, which are given as (count, type).
pub fn for_mix(plain: Request, mix: [(Int, Int)]) -> Request {
  Request { ..plain, wants: mix.map(((count, room_type)) => Want { room_type, count }) }
}

pub fn nameless_stay(room: Size, span: Span, is_checked_in: Bool = false) -> Stay {
  Stay { name: "", room, span, group: none, is_checked_in }
}
