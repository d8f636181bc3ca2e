// Reads the output back before it's printed, since the desk acts on the text and not on the plan.
import ./chart { Chart }
import ./hotel { Hotel, Span, Stay }
import ./names
import ./safety

// All that a chart shows of a stay. Groups are numbered as they're met, so their numbers may
// differ.
data Booking {
  room: Size,
  span: Span,
  name: Text,
  is_braced: Bool,
  is_one_floor: Bool,
  is_checked_in: Bool,
}

// Whether the text reads as the planned hotel, and its rows line up as the original's did.
pub fn shows_hotel(printed: Str, original: Chart, planned: Hotel) -> Bool {
  claim if result { reads_as(printed, planned) }

  shown = chart.read(printed) catch _ { return false }
  is_same_hotel(shown.hotel, planned) and margin_widths(shown) == margin_widths(original)
}

pub spec fn reads_as(printed: Str, planned: Hotel) -> Bool {
  chart.read(printed) returns shown and is_drawing_of(shown.hotel, planned)
}

// The same rooms have the same stays, in any order. The reader joins bars in braces by their names,
// so two groups that were drawn as one would leave it a group short.
spec fn is_drawing_of(shown: Hotel, planned: Hotel) -> Bool {
  shown.dates == planned.dates
    and shown.floors == planned.floors
    and shown.rooms == planned.rooms
    and shown.groups.size == planned.groups.size
    and shown.stays.size == planned.stays.size
    and has_stays_of(shown, planned)
    and has_stays_of(planned, shown)
}

spec fn has_stays_of(hotel: Hotel, other: Hotel) -> Bool {
  every wanted in other.stays {
    any stay in hotel.stays {
      stay == Stay { ..wanted, group: stay.group }
        and (stay.group is none) == (wanted.group is none)
        and safety.is_marked(hotel, stay) == safety.is_marked(other, wanted)
    }
  }
}

fn is_same_hotel(shown: Hotel, planned: Hotel) -> Bool {
  claim if result { is_drawing_of(shown, planned) }

  shown.dates == planned.dates
    and shown.floors == planned.floors
    and shown.rooms == planned.rooms
    and shown.groups.size == planned.groups.size
    and bookings(shown) == bookings(planned)
}

// In the order in which a chart draws them.
fn bookings(hotel: Hotel) -> List<Booking> {
  all = hotel.stays.map(stay => Booking {
    room: stay.room,
    span: stay.span,
    name: stay.name,
    is_braced: stay.group is not none,
    is_one_floor: hotel.one_floor_group(stay) is not none,
    is_checked_in: stay.is_checked_in,
  })

  all.sorted_by(booking => (booking.room, booking.span.arrival))
}

// The reader has made sure that every row's cells are as wide as the dates', so it's only the
// margins that could put a bar under another date.
fn margin_widths(drawn: Chart) -> List<Size> {
  drawn.lines.filter_map(line => match line {
    :dates(margin) | :room(margin, _) => names.width(margin)
    :kept(_) | :marks => none
  })
}
