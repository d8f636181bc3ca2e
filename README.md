# Untangle a Room Chart

This command helps a hotel's front desk fit in one more group. It reads the hotel's text chart of
stays, and moves future stays between rooms so that the new group gets unbroken stays of its own. It
prints the redrawn chart and the moves, or else the crowded nights. It never changes a file.

## Fitting in a group

Run `stet build`, which builds the command as tmp/main. Here is the chart in examples/season.txt:

```
# Dar al-Safa, east wing
room |10 May|11 May|12 May|13 May|14 May|15 May|16 May|17 May|
floor 1
101  |[Amin###########]   |      |   {Kano===============}   |
102  |      |   [Yusuf=======]   |   {Kano===============}   |
103  |   [Fatima####################]   |      |      |      |
floor 2
201  |   {Izmir#######}   |   [Idris==============]   |      |
202  |   {Izmir#######}   |      |      |   [Zainab=========]|
203  |      |   [Bilal=======]   |      |      |      |      |
one floor: {Kano}
```

Each bar is a stay. Guests drawn with `#` have checked in, and braces tie a group's rooms together.
Today is 11 May, and a group called Java wants two rooms on one floor:

```
$ tmp/main examples/season.txt --today 11May --group Java --rooms 2 --arrive 13May --depart 17May --one-floor
# Dar al-Safa, east wing
room |10 May|11 May|12 May|13 May|14 May|15 May|16 May|17 May|
floor 1
101  |[Amin###########]   |      |   {Kano===============}   |
102  |      |   [Yusuf=======][Idris==============]   |      |
103  |   [Fatima####################]{Kano===============}   |
floor 2
201  |   {Izmir#######}   |   {Java======================}   |
202  |   {Izmir#######}   |      |      |   [Zainab=========]|
203  |      |   [Bilal=======]{Java======================}   |
one floor: {Kano} {Java}
> Java fits, 13 May to 17 May, in rooms 201, 203.
> 2 moves, the fewest possible:
>   201 -> 102  13 May to 16 May  Idris
>   102 -> 103  14 May to 17 May  {Kano}
```

That output is itself a chart, so you can save it under a new name and use it for the next group.
A group that doesn't fit is shown the nights that are too full:

```
$ tmp/main examples/season.txt --today 11May --group Java --rooms 3 --arrive 11May --depart 17May
Java doesn't fit: too few rooms are free on these nights.
  night of  free  wanted
  11 May       0       3
  15 May       2       3
```

The exit code is 0 if the group fits, and 1 if it can't or needs more moves than you allow. It's 2
for a mistake in the chart or the options, 3 if the search reached its limit without an answer, and
4 if the output couldn't be written. `tmp/main --help` lists the options.

## What's proved and what's tested

**These things are proved,** for every chart and request:
- If a chart is accepted, its rooms are just its rows, each on the floor whose heading is above it.
  Its stays are just its bars, with the dates, `#`s and braces that they're drawn with. Two rooms
  are of one type just if the types that were read for them match.
- The search is asked for what the parsed options say. Unless the output can't be written, it's
  exactly the report on what the search found.
- No plan is printed that has more moves than your cap. An answer blames the cap only if a sound
  plan was found that's over it.
- A group is always refused if a night has too few free rooms, or if too few rooms are clear of
  stays that can't move. No moves could have let such a group in. The same holds for a one-floor
  group if no single floor has enough such rooms.

**These rules are checked on every run,** by checks that are proved to let nothing else through. If
one ever failed, the command would crash and print no chart.
- Every stay is still there, with its own dates, in a single room of the type that it had. A stay
  that can't move has the same room.
- No two stays share a room for a night, and each one-floor group is on one floor.
- The new group has exactly the rooms of each type, and the dates, that it asked for.
- The redrawn chart reads back as exactly the plan, and the report lists each move and no other.

**The rest is only tested.**
- It isn't proved that the search finds a plan, that "the fewest possible" or the moves that a group
  "needs" are right, or that any other refusal is. Those answers are compared with exact models on
  thousands of hotels of up to 24 rooms, and with plans that were hidden in hotels of up to 200.
- Scripts audit the plans for a hotel of 1,000 rooms, and check that `--effort` bounds the wait.
- Reading the options, dates, cell widths, types, names, a heading's words and `one floor:` lines is
  only tested. So is deciding which names match, and thus which bars are one group or continue
  another. A slip there could pass the checks above.
- Tests also cover that sound charts are accepted and faulty ones refused, that notes are kept and
  rows stay lined up, the report's first two lines, the wording of refusals, and the exit codes.

## Limits that could surprise you

- **Two bars that could both move may be parted,** even if they have the same name and one follows
  the other in a room. To keep them together, draw them as one.
- **There are no upgrades.** A stay moves only to a room of the type that it has now, and the group
  gets only the types that it asked for, even when that turns it away.
- **A plan can be long.** In up to 200 rooms, at the default effort, a group that fits with one or
  two moves always gets the fewest. But a plan that's only "the fewest that the search found" can be
  much longer than the best.
- **A hotel of any size may stay undecided,** and a higher effort doesn't always help. In generated
  seasons that happened to 1 of 90,000 requests in 12 or 16 rooms, to 2 of 30,000 in 24, and to
  about one in a hundred from some 40 rooms up. It's likeliest with many one-floor groups or a
  scarce type. Above 200 rooms, a group that can't fit may stay undecided even without those.
- **A stay that runs off the chart can't move,** so a longer chart may let in a group that was
  refused.
- **A stay that's over still ties its marked group to its floor,** even if the group is coming back.
- **Only the last of a repeated option counts,** so a mix of types has to be one `--rooms` list.
- **Days that are left out at a month's end aren't noticed,** as in `30 May|1 Jun`.
- **A note that has the form of a report's line is dropped,** so write your notes as `#` comments.

## Drawing a chart

- The first row has the dates, in cells of one width. A date is a day and any month's name, so
  `8 Hijja` works too.
- Each room's row comes under a heading, which is `floor` and one more word, such as `floor 3-east`.
- A cell's left half is the morning. A bar opens in the right half of the day of arrival, and closes
  in the left half of the day of departure. One that covers the first morning or the last afternoon
  runs off the chart.
- `[Name===]` is a stay, and `[Name###]` has checked in. Bars in braces that have the same name are
  one group's rooms, and `one floor:` lists the groups that keep to one floor.
- A stay can't move if it's drawn with `#`, arrived before `--today` or runs off the chart. Nor can
  a bar that continues such a stay in the same room, as in `[Ali##][Ali==]`. Before the season
  starts, give the chart's first date as `--today`.
- Blank lines, rulers of `-` and `+`, and comments that begin with `#` are kept. The last run's
  report, whose lines begin with `>`, is dropped.

NOTES.md has the finer rules, such as which lines are refused.

## Types of room

A room's type goes in parentheses after its name, and if one room has a type, every room needs one.
On such a chart, `--rooms` takes a list of counts and types, with commas between them:

```
$ tmp/main examples/types.txt --today 10May --group Java --rooms "1 double, 1 quad" --arrive 10May --depart 13May
room             |10 May|11 May|12 May|13 May|
floor 1
101 (quad)       |   [Ali##][Omar========]   |
102 (quad)       |   {Java===============}   |
103 (double)     |   {Java===============}   |
104 (double)     |   [Huda########]   |      |
floor 2
201 (Haram view) |      |      |      |      |
> Java fits, 10 May to 13 May, in rooms 102 (quad), 103 (double).
> 1 move, the fewest possible:
>   102 -> 101  11 May to 13 May  Omar
```

## Limiting the moves and the wait

`--max-moves N` is the most moves that you'll put up with, 0 or more. Each stay that changes rooms
is one move, so a group that changes floors costs one for each of its stays. If the best plan is
over the cap, there's no chart:

```
$ tmp/main examples/season.txt --today 11May --group Java --rooms 2 --arrive 13May --depart 17May --one-floor --max-moves 1
Java doesn't fit within 1 move: it needs 2.
These nights are the most crowded.
  night of  free  wanted
  15 May       2       2
```

In a large hotel, the search often can't rule out a shorter plan than its own. The answer may then
be that the group "may still fit", with exit code 3. It says how many moves the best plan found has,
and that cap would print the plan.

The search stops after about `--effort` million steps. The default of 1,000 takes about five
seconds, or up to twice that if one-floor groups fill the hotel, and suits up to some 1,000 rooms. A
chart of 10,000 rooms needed `--effort 5000` and half a minute.

## Working on the code

src/main.stet is the command. It reads the chart with chart.stet, asks search.stet for an answer,
has plan.stet approve it, and words it with report.stet. The search's parts are described at the top
of strategy.stet. Each module's tests are beside it, and the whole command's are in src/main.tests
and src/command/. `.ci/run` proves the claims and runs every test.
