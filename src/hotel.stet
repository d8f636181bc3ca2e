// What a chart says, apart from how it's drawn.
//
// Rooms, their types, floors, groups and stays are known by their positions in the Hotel's lists.
// So are days, and night n is the one between day n and day n + 1.
import ./dates { Date }

// A stay that began before the chart arrives on day -1, and one that outlasts the chart departs on
// the day after its last.
pub data Span { arrival: Int, departure: Int } where arrival < departure

// The name is as the chart first spells it, and the key is what any spelling is matched by.
pub data RoomType { name: Text, key: Text }

// On a chart without types, every room is of type 0, which has no name.
pub data Room { name: Text, floor: Size, room_type: Size = 0 }

pub data Group { name: Text, is_one_floor: Bool }
pub data Stay { name: Text, room: Size, span: Span, group: Size?, is_checked_in: Bool }

pub data Hotel {
  dates: List<Date> = [],
  floors: List<Text> = [],
  room_types: List<RoomType> = [],
  rooms: List<Room> = [],
  groups: List<Group> = [],
  stays: List<Stay> = [],
}

pub type RoomCount = Int where it >= 1

pub data Want { room_type: Size, count: RoomCount }

// A new group asks for some rooms of each of some types, all on the same dates.
pub data Request {
  group: Group,
  wants: List<Want>,
  span: Span,
  today: Size,
  max_moves: Int? = none,
} where wants.size > 0

pub fn Request.room_count(self) -> Int { @wants.sum(want => want.count) }

pub fn Span.nights(self) -> Int { @departure - @arrival }

pub fn Span.covers(self, night: Int) -> Bool { @arrival <= night < @departure }

pub fn Span.overlaps(self, other: Span) -> Bool {
  // Only a shared night counts, and a shared day doesn't.
  claim result == any night: Int { @covers(night) and other.covers(night) }

  @arrival < other.departure and other.arrival < @departure
}

pub fn Hotel.has_types(self) -> Bool { not @room_types.is_empty() }

pub fn Hotel.find_type(self, key: Str) -> Size? {
  @room_types.find_where(known => known.key == key)
}

pub fn Hotel.type_of(self, stay: Stay) -> Size { @rooms[stay.room].room_type }

// The group that a stay has to share a floor with.
pub fn Hotel.one_floor_group(self, stay: Stay) -> Size? {
  group = try stay.group
  if @groups[group].is_one_floor { group } else { none }
}
