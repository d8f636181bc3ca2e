# Notes

## Open questions
- **What does the hotel's chart look like, exactly?** SPEC.md has no sample, so README.md defines
  one. A brace down the margin couldn't tie rooms that aren't neighbours, so each of a group's bars
  is drawn in braces, with the group's name.
- **Are all rooms alike?** SPEC.md mentions no beds, views or prices, so any stay may go to any room.
- **Which calendar?** A date is a day and a month's name, so Hijri and Gregorian charts both work.
  The command therefore has to be told today's date, and can't tell that a month's last day is missing.
- **May a one-floor group change floors?** Yes, if all of it moves.

## Rules that must always hold
1. Nobody loses a booking, has their dates changed or has to change rooms partway through a stay.
2. Guests who have checked in never move.
3. No room is given to two stays on one night. A departure and an arrival may share a day.
4. A group that's marked to stay on one floor is on one floor.
5. The new group gets every room that it asked for, on the dates that it asked for, or nothing moves.
6. A group is told that it can't fit only if it can't. A search that ran out of steps says so.
7. The redrawn chart and the list of moves both show exactly the plan that was made.

## Other rules
- A stay that arrives today may still move, unless it's drawn with `#`.
- `#` also pins a future stay, or blocks a room that's closed. A bar in brackets needs no name.
- The new group's dates have to be on the chart, and its name can't be another group's.
- Names match whatever their case, spacing or invisible marks. A bar in brackets is never part of a
  group, even if it has the group's name.
- A group that isn't marked may be spread over floors. Nearby rooms only break ties.
- A chart is refused if a marked group is already on two floors, or a mark names no group.
- Each stay that changes rooms is one move. The moves are made together, so their order means nothing.
- If the new group's name doesn't fit its bar, every cell is widened.
- A report's lines, which begin with `>`, are dropped when its chart is read again.
- The same chart and options always give the same answer.
