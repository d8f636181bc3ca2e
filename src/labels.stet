// The margin of a room's row, which has the room's name and may end with its type: `101 (quad)`.
import unicode
import ./names

pub data Label { name: Text, room_type: Text? }

pub fn split(margin: Str) -> Label {
  claim if result.room_type is none { result.name == unicode.trim(margin) }

  if margin.cut_last(')') is (unclosed, some(after))
      and names.key(after).is_empty()
      and unclosed.cut_last('(') is (name, some(room_type)) {
    return Label { name: unicode.trim(name), room_type: copy unicode.trim(room_type) }
  }

  Label { name: unicode.trim(margin), room_type: none }
}

// A `(` that the name leaves open is where the type was meant to begin, as in `101 (quad (big)`.
pub fn Label.has_bad_type(self) -> Bool {
  room_type = @room_type else return false
  names.key(room_type).is_empty()
    or room_type.has(',')
    or room_type.has(')')
    or @name.count("(") > @name.count(")")
}
