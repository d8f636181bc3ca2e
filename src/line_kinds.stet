// Tells a chart's lines apart by their text alone.
import unicode
import ./bars { Grid }
import ./names

const floor_word = "floor"
pub const marks_prefix = "one floor:"

// A report's lines begin with this, and are skipped, so that one run's output is the next's input.
pub const report_prefix = ">"

pub type Kind =
  | quoted(Str)  // What follows the `>`, which may be a line of an old report.
  | heading(floor: Text)
  | ruler  // or a blank line
  | comment
  | row(cells: Str)  // What follows the first `|`.
  | marks(list: Str)
  | overlong_heading
  | unknown

// `content` is a line without the spaces around it. The order matters: a comment may have cells, a
// row may begin like the marks, and every heading begins like an overlong one.
pub fn kind_of(content: Str) -> Kind {
  // No report has a `|`, so a line with one is a room that somebody has pointed at.
  if content.starts_with(report_prefix) and not content.has('|') {
    return :quoted(content[report_prefix.size..])
  }

  if floor_named(content) is some(name) { return :heading(name) }
  if is_ruler(content) { return :ruler }
  if content.starts_with("#") { return :comment }
  if content.cut('|') is (_, some(cells)) { return :row(cells) }
  if content.lower_ascii().starts_with(marks_prefix) { return :marks(content[marks_prefix.size..]) }
  if begins_like_heading(names.key(content)) { :overlong_heading } else { :unknown }
}

// Returns the floor's name if this is a heading.
fn floor_named(content: Str) -> Text? {
  if content.has('|') { return none }
  [first, name] = names.words(content) else return none
  if first.lower_ascii() == floor_word { name } else { none }
}

pub fn is_crossed_out_heading(comment: Str) -> Bool {
  uncommented: Text =
    unicode.split_prefix_where(names.visible(comment), c => c == '#' or c.is_space()).1
  floor_named(uncommented) is not none
}

fn begins_like_heading(key: Str) -> Bool { key.starts_with("{floor_word} ") }

pub fn begins_like_heading_or_marks(key: Str) -> Bool {
  begins_like_heading(key) or key.starts_with(marks_prefix)
}

// Whether a row with this margin would be a line of another kind without its cells. The name is
// the margin without its type.
pub fn is_other_than_room(margin: Str, name_key: Str) -> Bool {
  is_ruler(name_key) or begins_like_heading_or_marks(names.key(margin)) or name_key.starts_with("#")
}

fn is_ruler(content: Str) -> Bool { content.bytes.all(b => b is '-' | '+' | ' ') }

// The cells may have a note after them.
pub fn has_booked_cells(comment: Str, grid: Grid) -> Bool {
  (_, some(rest)) = unicode.trim(comment).cut('|') else return false
  is_booked_row(rest) or is_booked_row(grid.under_dates(rest))
}

fn is_booked_row(cells: Str) -> Bool { cells.ends_with("|") and (cells.has('[') or cells.has('{')) }
