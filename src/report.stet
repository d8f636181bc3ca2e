// Words an outcome for the front desk.
import unicode
import ./chart { Chart }
import ./crowding { Need }
import ./drawing
import ./hotel { Hotel, Request, Room, Span }
import ./line_kinds
import ./plan
import ./readback
import ./search { Outcome }

pub fn render(original: Chart, request: Request, outcome: Outcome) -> Text {
  claim if outcome is :fits(found, _) {
    readback.reads_as(result, found.hotel)
      and readback.lists_moves(result, original.hotel, found.hotel)
  }

  hotel = original.hotel
  name = request.group.name
  match outcome {
    :fits(found, is_fewest) => show_plan(original, request, found.hotel, is_fewest)
    :short(nights) =>
      "{name} doesn't fit: too few rooms are free on these nights.\n" + night_table(hotel, nights)
    :blocked => "{name} doesn't fit: {why_blocked(hotel, request)}\n" + fullest(hotel, request)
    :undecided =>
      "{name} may still fit: the search found no way within its limit. Try a higher --effort.\n"
        + fullest(hotel, request)
    :over_cap(cap, least, moves) =>
      "{name} doesn't fit within {in_moves(cap)}: it needs {needed(least, moves)}.\n"
        + fullest(hotel, request)
    :maybe_over_cap(cap, moves) =>
      "{name} may still fit within {in_moves(cap)}: the fewest that the search found is {moves}.\n"
        + "Try a higher --effort or --max-moves.\n"
        + fullest(hotel, request)
  }
}

// A number that may be typed as the next cap has no commas.
fn in_moves(count: Int) -> Text {
  if count == 1 { "1 move" } else { "{count} moves" }
}

fn needed(least: Int, moves: Int) -> Text {
  if least == moves { return "{moves}" }
  "at least {least}, and the fewest that the search found is {moves}"
}

fn show_plan(original: Chart, request: Request, planned: Hotel, is_fewest: Bool) -> Text {
  summary = success(original.hotel, planned, request, is_fewest)
  text = drawing.redraw(original, planned) + quoted(summary)
  if not readback.shows_hotel(text, original, planned) {
    panic("the redrawn chart doesn't show the plan")
  }

  if not readback.shows_moves(text, original.hotel, request, planned) {
    panic("the list of moves doesn't show the plan")
  }

  text
}

fn quoted(text: Str) -> Text {
  text.lines().map(line => "{line_kinds.report_prefix} {line}\n").join("")
}

fn success(before: Hotel, after: Hotel, request: Request, is_fewest: Bool) -> Text {
  rooms = after.stays[before.stays.size..].map(stay => stay.room).sorted()
  room_names = rooms.map(room => with_type(after, after.rooms[room])).join(", ")
  noun = if rooms.size == 1 { "room" } else { "rooms" }
  headline = "{request.group.name} fits, {dates_of(after, request.span)}, in {noun} {room_names}.\n"

  moved = plan.moved_stays(before, after).sorted_by(at => before.stays[at].span.arrival)
  if moved.is_empty() { return headline + "Nobody has to move.\n" }

  quality = if is_fewest { "the fewest possible" } else { "the fewest that the search found" }
  rows = moved.map(at => move_row(before, at, after.stays[at].room))
  headline + "{moved.size.with_noun("move", "moves")}, {quality}:\n" + indented_table(rows, [])
}

fn with_type(hotel: Hotel, room: Room) -> Text {
  if hotel.has_types() {
    "{room.name} ({hotel.room_types[room.room_type].name})"
  } else {
    room.name
  }
}

fn move_row(hotel: Hotel, at: Size, new_room: Size) -> List<Text> {
  stay = hotel.stays[at]
  name = if stay.group is not none {
    "\{{stay.name}}"
  } else if stay.name.is_empty() {
    "(no name)"
  } else {
    stay.name
  }

  [
    "{hotel.rooms[stay.room].name} -> {hotel.rooms[new_room].name}",
    dates_of(hotel, stay.span),
    name,
  ]
}

fn why_blocked(hotel: Hotel, request: Request) -> Text {
  if crowding.outgrows_every_floor(hotel, request) {
    if not hotel.has_types() { return "no floor has {request.room_count()} rooms." }
    mix = request.wants.map(want => "{want.count} {hotel.room_types[want.room_type].name}")
    return "no floor has rooms for {mix.join(", ")}."
  }

  "each night has enough free rooms, but stays that can't move\n"
    + "or groups that keep to one floor leave no way to join them up."
}

fn fullest(hotel: Hotel, request: Request) -> Text {
  "These nights are the most crowded.\n"
    + night_table(hotel, crowding.fullest_nights(hotel, request))
}

fn night_table(hotel: Hotel, needs: [Need]) -> Text {
  var rows: List<List<Text>> = [["night of", "free", "wanted"]]
  for need in needs {
    rows.push([
      hotel.dates[need.night].label,
      "{crowding.free_rooms(hotel, need.want.room_type, need.night)}",
      "{need.want.count}",
    ])
  }

  if not hotel.has_types() { return indented_table(rows, [:left, :right, :right]) }

  rows[0].insert(1, "type")
  for at, need in needs {
    rows[at + 1].insert(1, hotel.room_types[need.want.room_type].name)
  }

  indented_table(rows, [:left, :left, :right, :right])
}

fn dates_of(hotel: Hotel, span: Span) -> Text {
  "{hotel.dates[span.arrival].label} to {hotel.dates[span.departure].label}"
}

fn indented_table(rows: [List<Text>], alignments: [unicode.Align]) -> Text {
  unicode.format_table(rows, alignments).lines().map(line => "  {line}\n").join("")
}
