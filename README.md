# Untangle a Room Chart

Reads a hotel's text chart of stays, and moves future stays between rooms so that a new group gets
unbroken stays of its own. It prints the redrawn chart and the moves, or else the crowded nights.

`stet build` builds it as tmp/main. Here is examples/season.txt:

```
# Dar al-Safa, east wing
room |10 May|11 May|12 May|13 May|14 May|15 May|16 May|17 May|
floor 1
101  |[Amin###########]   |      |   {Kano===============}   |
102  |      |   [Yusuf=======]   |   {Kano===============}   |
103  |   [Fatima####################]   |      |      |      |
floor 2
201  |   {Izmir#######}   |   [Idris==============]   |      |
202  |   {Izmir#######}   |      |      |   [Zainab=========]|
203  |      |   [Bilal=======]   |      |      |      |      |
one floor: {Kano}
```

A group wants two rooms on one floor:

```
$ tmp/main examples/season.txt --today 11May --group Java --rooms 2 --arrive 13May --depart 17May --one-floor
# Dar al-Safa, east wing
room |10 May|11 May|12 May|13 May|14 May|15 May|16 May|17 May|
floor 1
101  |[Amin###########]   |      |   {Kano===============}   |
102  |      |   [Yusuf=======][Idris==============]   |      |
103  |   [Fatima####################]{Kano===============}   |
floor 2
201  |   {Izmir#######}   |   {Java======================}   |
202  |   {Izmir#######}   |      |      |   [Zainab=========]|
203  |      |   [Bilal=======]{Java======================}   |
one floor: {Kano} {Java}
> Java fits, 13 May to 17 May, in rooms 201, 203.
> 2 moves, the fewest possible:
>   201 -> 102  13 May to 16 May  Idris
>   102 -> 103  14 May to 17 May  {Kano}
```

That output is itself a chart, so you can save it under a new name and use it for the next group.
The command never changes a file. A larger group gets this:

```
$ tmp/main examples/season.txt --today 11May --group Java --rooms 3 --arrive 11May --depart 17May
Java doesn't fit: too few rooms are free on these nights.
  night of  free  wanted
  11 May       0       3
  15 May       2       3
```

The exit code is 0 if the group fits, 1 if it can't or needs more moves than the cap, 2 for a mistake
in the chart or the options, 3 if the search reached its limit without an answer, and 4 if the output
couldn't be written. If an option is given more than once, only the last counts, so a mix of types
has to be one `--rooms` list.

## A cap on moves

`--max-moves N` is the most moves that you'll put up with, as a whole number, 0 or more. Each stay
that changes rooms is one move, so a group that changes floors costs one for each of its stays. The
new group's own rooms cost nothing. It works with `--one-floor` and with types.

The search still looks for the fewest moves. If its plan keeps to the cap, or it finds none, the
answer is the same as with no cap. Otherwise there's no chart:

```
$ tmp/main examples/season.txt --today 11May --group Java --rooms 2 --arrive 13May --depart 17May --one-floor --max-moves 1
Java doesn't fit within 1 move: it needs 2.
These nights are the most crowded.
  night of  free  wanted
  15 May       2       2
```

In a large hotel, the search often can't rule out a shorter plan than its own. If too many stays are
in the way even in the emptiest rooms, the group is still refused, as in the first line below. If
not, the answer is the second, with exit code 3. Either way, `--max-moves 7` would print the plan.

```
Java doesn't fit within 2 moves: it needs at least 3, and the fewest that the search found is 7.
Java may still fit within 5 moves: the fewest that the search found is 7.
```

## Types of room

A room's type is in parentheses at the end of its margin, as in examples/types.txt:

```
room             |10 May|11 May|12 May|13 May|
floor 1
101 (quad)       |   [Ali##]   |      |      |
102 (quad)       |      |   [Omar========]   |
103 (double)     |      |      |      |      |
104 (double)     |   [Huda########]   |      |
floor 2
201 (Haram view) |      |      |      |      |
```

On such a chart, `--rooms` takes a list of counts and types, with commas between them:

```
$ tmp/main examples/types.txt --today 10May --group Java --rooms "1 double, 1 quad" --arrive 10May --depart 13May
room             |10 May|11 May|12 May|13 May|
floor 1
101 (quad)       |   [Ali##][Omar========]   |
102 (quad)       |   {Java===============}   |
103 (double)     |   {Java===============}   |
104 (double)     |   [Huda########]   |      |
floor 2
201 (Haram view) |      |      |      |      |
> Java fits, 10 May to 13 May, in rooms 102 (quad), 103 (double).
> 1 move, the fewest possible:
>   102 -> 101  11 May to 13 May  Omar
```

**There are no upgrades.** A stay moves only to a room of the type that it has now, and the group
gets only the types that it asked for, even when that turns it away. Each type is counted apart:

```
$ tmp/main examples/types.txt --today 10May --group Java --rooms "2 quad, 1 double" --arrive 10May --depart 13May
Java doesn't fit: too few rooms are free on these nights.
  night of  type  free  wanted
  10 May    quad     1       2
  11 May    quad     1       2
  12 May    quad     1       2
```

- If any room has a type, every room needs one. The corner of the row of dates has none.
- A type can't be blank, or have a comma or a parenthesis. Types match whatever their case or
  spacing, and are printed as the chart first spells them.
- The room's name is what comes before its type, so `101 (quad)` and `101 (double)` are one room twice.
- A plain number, a type that the chart lacks or a type that's given twice is refused. So is a list
  on a chart without types.
- `--one-floor` covers the whole mix. Another one-floor group may change floors to make way, with
  each of its stays keeping its type, so stays of types that weren't asked for may move too.

## The chart

- The first row has the dates, in cells of one width. A date is a day and any month's name, so
  `8 Hijja` works too. A month is only a name, so if its last day is left out, as in
  `30 May|1 Jun`, that isn't noticed.
- Each room's row comes under a heading, which is the word `floor`, in any case, and exactly one more
  word, such as `floor 3-east`. A line that begins like that but has more words is refused.
- A comment that would be a heading without its leading `#` signs and spaces, such as `# floor 2`, is
  refused if a room's row comes after it before the next heading. So a floor can be crossed out only
  with all of its rooms. `# floor 1 lift is broken` is always a comment.
- A cell's left half is the morning. A bar opens in the right half of the day of arrival, and closes
  in the left half of the day of departure. One that covers the first morning or the last afternoon
  runs off the chart.
- `[Name===]` is a stay, and `[Name###]` has checked in. Bars in braces that have the same name are
  one group's rooms, and `one floor:` lists the groups that keep to one floor. A stay that's over
  still ties its marked group to its floor, even if the group has left and is coming back.
- A stay keeps its room if it's drawn with `#`, arrived before `--today`, or runs off the chart.
  So a longer chart, which shows where such a stay ends, may let in a group that was refused.
  Before the season starts, give the chart's first date as `--today`.
- A bar continues another if it opens in the same room on the day that the other closes, their names
  match and aren't blank, and both are in brackets or both in braces, as in `[Ali##][Ali==]`. A bar
  that continues one which can't move can't move either, however long the chain. It gains no `#`.
  **Two bars that could both move are still two stays, and may be parted.** To keep them together,
  draw them as one.
- Blank lines, rulers of `-` and `+`, and comments that begin with `#` are kept. A row that has
  bars can't be made a comment, since its stays would be lost. An empty row that begins with `#` is
  a comment, so a room's name can't begin with `#`.
- A comment lines up if it has a `|` in every column where the row of dates has one, and a ruler if
  it has a `+` in each. When a long name widens the cells, theirs widen too, wherever the line is. A
  comment's cell gains spaces, half on each side with any odd one on the right, and a ruler's gains
  `-` at its right end. The rest of the line, and every other comment or ruler, stays as written.
- A line that begins with `>` is dropped if the whole of it has the form of a report's line, with
  dates and a count wherever a report has them. Its rooms and dates needn't still be on the chart.
  So a note in exactly a report's form is dropped too. Any other `>` line is refused, unless it's a
  row. Write notes as `#` comments.
- In the row of dates and each room's row, everything before the first `|` comes back exactly as
  written, with any spaces that begin it. So the corner may be blank, and rows may be indented.

## The search

It looks for the fewest moves, and says "the fewest possible" only if it has ruled out every shorter
list that keeps everyone's type. In a hotel of up to 200 rooms, at the default effort, a group that
fits with one or two moves always gets a plan with the fewest. If it needs more, a plan that's only
"the fewest that the search found" can be much longer than the best.

It stops after about `--effort` million steps, however many stays the marked groups have. The default
of 1,000 takes about five seconds, or up to twice that if those groups fill the hotel. It suits up to
some 1,000 rooms. A chart of 10,000 rooms needed `--effort 5000` and half a minute.

**Which hotels may stay undecided.** No size of hotel is sure to be decided, but in one of up to 200
rooms, a second search asks whether there's any plan at all.
- Busy hotels of 12 or 16 rooms are nearly always decided. Of 90,000 generated requests, one wasn't.
  Its chart had 30 days, with `#` on several future stays, and a higher effort didn't help. At 24
  rooms it was 2 of 30,000, both with `--one-floor`.
- From some 40 rooms up, about one request in a hundred stayed undecided in generated seasons. It's
  likeliest in a hotel that's almost full of one-floor groups, or if the group wants a scarce type.
- Above 200 rooms there's no second search, so a group that can't fit may stay undecided even with no
  marked groups, unless the counts below rule it out.

## What's proved and what's tested

**Proved, of any chart that's accepted.**
- Under the dates, each line that has a `|` and isn't a comment is a room, on the floor whose heading
  is above it. Nothing else is a room, and only `floor` and one more word is a heading.
- Either every margin has a type or none has, and two rooms are of one type exactly if the types in
  their margins match. Finding the type in a margin is only tested.
- Each bar in a room's row is one stay in that room, and there are no other stays. Its dates are the
  half cells where it opens and closes, counted from the row's first `|`. It has checked in exactly
  if it has a `#`, and is in a group exactly if it has braces.
- No two stays share a room for a night, and no group that was read as marked is on two floors.

**Proved, of the answer.**
- The search is asked for the group, days, `--one-floor`, cap and rooms of each type that the parsed
  options give.
- No plan is printed that has more moves than the cap.
- An answer blames the cap only if you gave one and the search's count of moves is over it. A plan
  with that many moves exists, and keeps the rules. That none is shorter is only tested.
- A night is found to be short exactly if the group wants it, and the stays and the group together
  outnumber that night's rooms of a type that it wants.
- A group can't fit, whoever moves, in each of these cases:
  - One of its nights is short.
  - It keeps to one floor, and no floor has all the rooms that it wants.
  - Too few rooms of some type are clear, on all of its nights, of stays that can't move. For a
    one-floor group, no single floor has enough such rooms.
- In those cases the group is always refused, however low `--effort` is.
- Unless the output can't be written, it's exactly the report on the chart that was read and on what
  the search found. So no plan is printed without passing the checks below.

It isn't proved that the search finds a plan when there is one, that its plan is short, or that it
reaches an answer in any other case.

**The plan is checked on every run,** by a check that's proved to let no other plan through. If this
check or the next ever failed, the command would crash and print no chart.
- Every stay is still there, with its own dates, in a single room of the type that it had.
- A stay that has checked in, arrived before today or runs off the chart has the same room. So has
  each bar in a chain that continues such a stay. Which names match is only tested.
- No two stays share a room for a night, and each one-floor group is on one floor.
- The new group has exactly the number of rooms of each type, and the dates, that it asked for.

**The text is checked on every run,** before a plan is printed.
- The redrawn chart is read again, by the same reader. It has to have the same dates, floors,
  rooms and types, and exactly the plan's stays, with their rooms, dates, names, braces, `#`s and marks.
- The report has to have one line for each stay that changes rooms, and no other moves. Each is
  compared with a second wording of that move, ignoring case, spacing and invisible marks.
- The report's first lines have to give the new group's rooms, types and dates, and the number of
  moves. Each row's margin has to be as wide as it was, so rows that lined up under the dates still do.

The first two of those checks are proved to let no other text through. The third is only tested.

**Only tested.**
- Parsing the options, each entry of `--rooms`, the dates and the cells' width. Splitting a heading
  into words, and a margin into a name and a type. Which names match. Reading the names in bars,
  which bars are one group, and the `one floor:` lines. A slip here could pass the check of the text too.
- That a type is printed as it was first spelled, and that a malformed one is refused.
- That a sound chart is accepted, and that the checks raise no false alarm.
- That a heading with cells or more words, a crossed-out heading above a room, a comment with bars
  or a `>` line that's no report's is refused.
- That comments and rulers which line up are widened with the dates, and that other ones, and
  margins, come back as written.
- The exit codes, and what a refusal prints, including its table of nights.
- That a plan which the search finds is printed unless it's over the cap, and that a cap changes no
  other answer.
- That a group needs at least the moves that counting gives. The count is compared with the fewest
  moves on the small and crowded hotels below.
- That the search misses nothing when it says "the fewest possible" or how many moves a group needs,
  or refuses a group that the proved counts don't rule out. No proof or check on a run covers this.
  - It's compared with trying every arrangement on 1,500 hotels of up to six rooms, and on 200 of
    those scattered among 1,000 rooms that are otherwise closed. The same goes for 1,500 hotels of
    up to nine rooms with types, and 300 of those with 40 more rooms of another type.
  - Its final answers on 2,000 crowded hotels of 7 to 24 rooms, and on 2,000 more with types, are
    judged by two exact models.
  - In 200 full hotels of 120 rooms without types, it mustn't rule out a plan of up to five moves
    that was hidden.
- That a plan of one or two moves is never missed. That search is compared with an exact model on
  12,000 hotels of up to 24 rooms, and has to match plans that were hidden in 300 of up to 200.
- That small hotels are decided. Each of 1,000 requests in busy hotels of 12 or 16 rooms has to be,
  and an exact model judges the refusals.
- That `--effort` bounds the wait. test/effort.py times 41 charts that are full of marked groups.
- That it finds short plans in a large hotel. test/large.py audits its output for 1,000 rooms,
  with and without types, and with a cap.
