# Notes

## Rules that must always hold
1. Nobody loses a booking, has their dates changed, changes rooms partway through a stay or is moved
   to a room of another type.
2. A held stay keeps its room. A stay is held if it has checked in, arrived before today, runs off
   the chart or continues a held stay.
3. No room is given to two stays on one night. A departure and an arrival may share a day.
4. A group that's marked to stay on one floor is on one floor.
5. The new group gets exactly the number of rooms of each type that it asked for, on the dates that
   it asked for, or nothing moves.
6. What a group is told is true of every plan that keeps rules 1 to 5: that it can't fit, that it
   can't fit within the cap, or that it needs so many moves. A search that ran out of steps says so.
7. No plan is printed that has more moves than `--max-moves`. The cap doesn't change the search, so
   it changes the answer only if the best plan found is over it. The group is then refused if the
   search or counting rules out the cap, and otherwise the exit code is 3.
8. In a hotel of up to 200 rooms, at the default effort, a group that fits with one or two moves gets
   a plan with the fewest moves.
9. `--effort` bounds the wait, however many stays the marked groups have.
10. The redrawn chart and the list of moves both show exactly the plan that was made.
11. Whatever lined up under the dates still does in the redrawn chart. Each bar stands under its
    stay's own dates, and a comment or a ruler has the same words under each date.
12. No note is lost unless it has the form of a report's line.
13. A redrawn chart can always be used for the next group.

## Other rules
- A margin has a type if it has a `(` and ends with `)`, apart from spaces and invisible marks. The
  type begins at the last `(`, so `101 (east) (quad)` is the room `101 (east)`.
- A chart is refused if a type is blank or has a comma or a parenthesis, even if no other room has a
  type. `101 (quad (big)` counts as a type with a parenthesis.
- In a list for `--rooms`, any kind of space parts a count from its type. `2quad` is refused, since
  a type may begin with a digit.
- A stay that arrives today may still move, unless it's drawn with `#`.
- Which bars continue others is read afresh from each chart. So a stay that's moved to just after a
  held bar of the same name is held from the next run on.
- `#` also pins a future stay, or blocks a room that's closed. A bar in brackets needs no name.
- The new group's dates have to be on the chart, and its name can't be another group's.
- Names, months' and types' too, match whatever their case, their invisible marks or the kind and
  number of spaces between their words. `Al Noor` and `AlNoor` are two names.
- A bar in brackets is never part of a group, even if it has the group's name.
- A group that isn't marked may be spread over floors. Nearby rooms only break ties.
- A chart is refused if a marked group is already on two floors, or a mark names no group.
- A chart is refused if two bars in a row run off the same edge, since they share a night.
- A chart is refused if a `floor` line, a `one floor:` line or a ruler has cells like a room's, or
  if a row has an invisible mark before the `#` that crosses it out.
- Any kind of space parts a heading's words, and its invisible marks are ignored. A line that has a
  `|` is never a heading. Of several crossed-out headings above a room, the nearest is refused.
- Below the dates, a comment is refused if it has a `[` or `{` between its first `|` and another
  that ends the line, or stands where a row's last `|` would.
- If the new group's name doesn't fit its bar, every cell is widened. The cells gain more than
  the name needs if the redrawn chart would otherwise be refused for such a comment.
- The moves are made together, so their order means nothing.
- `--max-moves` has no upper limit, and is checked after the chart is read. Counting rules out a cap
  that's below the number of stays, on the group's nights, in the emptiest rooms that it could take.
- The report and error messages name a room without the spaces around it. Only the report's first
  line adds its type.
- The `one floor:` line and the report begin at the left edge, even in an indented chart.
- A report's line is known whatever its case or invisible marks. A move needs two or more spaces
  before its dates and before its name. It needs no name if a bar above it has an invisible one.
- Any words may be a room's or a month's name in a report's line. So a note that's added there, as in
  `> Java fits, 10 May to 12 May, in room 101. Call Ali.`, still has a report's form, and is dropped.
- The same chart and options always give the same answer.
