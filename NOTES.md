# Notes

## Rules that must always hold
1. Nobody loses a booking, has their dates changed, changes rooms partway through a stay or is moved
   to a room of another type.
2. A held stay keeps its room. A stay is held if it has checked in, arrived before today, runs off
   the chart or continues a held stay.
3. No room is given to two stays on one night. A departure and an arrival may share a day.
4. A group that's marked to stay on one floor is on one floor.
5. The new group gets exactly the number of rooms of each type that it asked for, on the dates that
   it asked for, or nothing moves.
6. A group is told that it can't fit, at all or within the cap, only if no plan that keeps rules 1
   to 5 would fit it. The same goes for the moves that it's said to need. A search that ran out of
   steps says so.
7. No plan is printed that has more moves than `--max-moves`. The cap doesn't change the search, so
   it changes the answer only if the best plan found is over it. The group is then refused if the
   search or counting rules out the cap, and otherwise the exit code is 3.
8. In a hotel of up to 200 rooms, at the default effort, a group that fits with one or two moves
   gets a plan with the fewest moves.
9. `--effort` bounds the wait, however many stays the marked groups have.
10. The redrawn chart and the list of moves both show exactly the plan that was made.
11. Whatever lined up under the dates still does in the redrawn chart. Each bar stands under its
    stay's own dates, and a comment or a ruler has the same words under each date.
12. No note is lost unless it has the form of a report's line.
13. A redrawn chart can always be used for the next group.

## Other rules

### Stays and groups
- A stay that arrives today may still move, unless it's drawn with `#`. A `#` also pins a future
  stay, or blocks a room that's closed.
- A bar continues another if it opens in the same room on the day that the other closes, their names
  match and aren't blank, and both are in brackets or both in braces. Being held gains it no `#`.
- Which bars continue others is read afresh from each chart. So a stay that's moved to just after a
  held bar of the same name is held from the next run on.
- A bar in brackets needs no name, and is never part of a group, even if it has the group's name.
- A one-floor group may change floors if all of it moves, so stays of types that weren't asked for
  may move too. A group that isn't marked may be spread over floors. Nearby rooms only break ties.
- Names, months' and types' too, match whatever their case, their invisible marks or the kind and
  number of spaces between their words. `Al Noor` and `AlNoor` are two names.
- A chart is refused if a marked group is already on two floors, if a mark names no group, or if two
  bars in a row run off the same edge, since they share a night.

### Types
- A margin, which is a row's text before its first `|`, has a type if it has a `(` and ends with
  `)`, apart from spaces and invisible marks. The corner of the row of dates has none.
- The type begins at the last `(`, and the room's name is what comes before. So `101 (east) (quad)`
  is the room `101 (east)`, and `101 (quad)` and `101 (double)` are one room twice.
- A chart is refused if a type is blank or has a comma or a parenthesis, even if no other room has a
  type. `101 (quad (big)` counts as a type with a parenthesis.

### The request
- The new group's dates have to be on the chart, and its name can't be another group's.
- On a chart with types, `--rooms` is refused if it's a plain number, has a type that the chart
  lacks or has one twice. On any other, a list is refused. Any kind of space parts a count from its
  type, but `2quad` is refused, since a type may begin with a digit.
- `--one-floor` covers the whole mix.
- `--max-moves` is a whole number with no upper limit, and is checked after the chart is read. The
  new group's own rooms cost no moves. Counting rules out a cap that's below the number of stays, on
  the group's nights, in the emptiest rooms that it could take.

### Headings, comments and old reports
- A heading's `floor` may be in any case. Any kind of space parts its words, and its invisible marks
  are ignored. A line that begins like a heading but has more words is refused.
- A comment that would be a heading without its leading `#` signs and spaces, such as `# floor 2`,
  is refused if a room's row follows before the next heading. Of several, the nearest is refused.
- A line that has a `|` is never a heading. A chart is refused if a `floor` line, a `one floor:`
  line or a ruler has cells like a room's.
- An empty row that begins with `#` is a comment, so a room's name can't begin with `#`. A row is
  refused if it has an invisible mark before the `#` that crosses it out.
- Below the dates, a comment is refused if it has a `[` or `{` between its first `|` and another
  that ends the line, or stands where a row's last `|` would. So a row with bars can't be crossed
  out.
- A line that begins with `>` is dropped if the whole of it has the form of a report's line, with
  dates and a count wherever a report has them. Any other is refused, unless it's a row.
- A report's line is known whatever its case or invisible marks, and its rooms and dates needn't
  still be on the chart. A move needs two or more spaces before its dates and before its name. It
  needs no name if a bar above it has an invisible one.
- Any words may be a room's or a month's name in a report's line. So a note that's added there, as
  in `> Java fits, 10 May to 12 May, in room 101. Call Ali.`, still has a report's form, and is
  dropped.

### The output
- The same chart and options always give the same answer.
- A plan is called "the fewest possible" only if every shorter one has been ruled out. The moves are
  made together, so their order means nothing.
- A table of nights counts each type apart. A type is printed as the chart first spells it.
- The report and error messages name a room without the spaces around it. Only the report's first
  line adds its type.
- Each margin comes back exactly as written, so the corner may be blank and rows may be indented.
  The `one floor:` line and the report begin at the left edge.
- If the new group's name doesn't fit its bar, every cell is widened. The cells gain more than the
  name needs if the redrawn chart would otherwise be refused for a comment that has a `[` or `{`.
- A comment lines up if it has a `|` in every column where the row of dates has one, and a ruler if
  it has a `+` in each. Their cells widen too, wherever the line is. A comment's cell gains spaces,
  half on each side with any odd one on the right, and a ruler's gains `-` at its right end. The
  rest of the line, and every other comment or ruler, stays as written.
