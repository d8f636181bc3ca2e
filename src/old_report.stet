// Knows a report's lines by their form, since they're the only lines that a chart may lose. A line
// that this missed would fail the report's own check in readback.stet.
//
// A room or a month may have any words in it, even a report's own. So each fixed part is found at
// its first chance, which leaves the most text for the parts after it.
import unicode
import ./dates
import ./hotel { Stay }
import ./line_kinds
import ./names

// A move's columns are at least this far apart, which a note's words seldom are.
const gap = "  "

// `written` is what follows the line's `>`, and the stays are those above it.
pub fn has_line(written: Str, stays: [Stay]) -> Bool {
  words = names.words(written).join(" ").lower_ascii()
  if is_headline(words) or is_count(words) { return true }

  line = names.visible(written).lower_ascii()
  rest = from_departure(unicode.trim(line)) else return false
  ends_with_name(rest) or stays.any(stay => has_invisible_name(stay))
}

// As in `java fits, 10 may to 12 may, in rooms 101, 102.`
fn is_headline(words: Str) -> Bool {
  sentence = words.strip_suffix(".") else return false
  (group, rest) = cut_at_dates(sentence, " fits, ") else return false
  names.can_be_drawn(group) and ends_with_rooms(rest)
}

fn ends_with_rooms(text: Str) -> Bool {
  (text.cut_text(", in room ").1 is some(room) and not room.is_empty())
    or (text.cut_text(", in rooms ").1 is some(rooms) and rooms.contains(", "))
}

// As in `2 moves, the fewest possible:`
fn is_count(words: Str) -> Bool {
  if words == "nobody has to move." { return true }

  (moves, some("possible:" | "that the search found:")) =
    words.cut_text(", the fewest ") else return false
  count = moves.cut(' ').0.replace(",", "").to_int() else return false
  count >= 1 and moves == count.with_noun("move", "moves")
}

// Returns `may  omar` for a move like `102 -> 101  11 may to 12 may  omar`.
fn from_departure(line: Str) -> Str? {
  (old_room, rest) = line.cut_text(" -> ")
  if line_kinds.begins_like_heading_or_marks(names.key(old_room)) { return none }
  (try cut_at_dates(unicode.trim(try rest), gap)).1
}

fn ends_with_name(text: Str) -> Bool {
  (_, name) = if text.strip_suffix("}") is some(unclosed) {
    unclosed.cut_last_text("{gap}\{")
  } else {
    text.cut_last_text(gap)
  }

  name is some(found) and names.can_be_drawn(found)
}

// Such a stay's move is the only one whose last column is blank.
fn has_invisible_name(stay: Stay) -> Bool {
  not stay.name.is_empty() and names.key(stay.name).is_empty()
}

// Finds `lead` and then `DATE to DATE`. Returns the text before, and from the second month on.
fn cut_at_dates(text: Str, lead: Str) -> (Str, Str)? {
  from text

  (before, from_arrival) = try cut_at_date(text, lead)
  (before, (try cut_at_date(from_arrival, " to ")).1)
}

// Finds `lead` and then a date. Returns the text before, and from the date's month on.
fn cut_at_date(text: Str, lead: Str) -> (Str, Str)? {
  from text

  for at in 0..text.size {
    if not text.bytes[at..].starts_with(lead) { continue }

    after = unicode.trim(text[at + lead.size..])
    (day, rest) = unicode.split_prefix_where(after, c => unicode.is_digit(c))
    if day.is_empty() { continue }

    month = unicode.trim(rest)
    (first_word, _) = unicode.split_prefix_where(month, c => not c.is_space())
    if dates.parse("{day} {first_word}") is not none { return (text[..at], month) }
  }

  none
}
