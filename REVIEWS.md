# Reviews

## 2027-01-08, at ffde398

Two bugs, both in the search. No printed plan broke a rule, and no refusal was false.

**Tried.**
- 30,000 requests in hotels of up to nine rooms, with types, one-floor groups and caps, against a
  separate exact solver. All agreed, but for one that stayed undecided.
- 2,600 hotels of 12 to 200 rooms, each with its rows in three orders. No final answer was beaten.
- 45,000 charts with odd names, scripts, digits and invisible marks, feeding each plan back in. None
  crashed or fell out of line.
- Up to 10,000 rooms and 350 days (18 s at most), odd values of `--max-moves`, a chart given twice
  or cut short, and a full disk.

### Bug 1: a plan of one move is missed

```
room |20 Apr|21 Apr|22 Apr|23 Apr|24 Apr|25 Apr|26 Apr|27 Apr|28 Apr|29 Apr|
floor 1
101  |      |   [Ali=======================][Omar======================]   |
102  |      |   [Huda===============][Sami=============================]   |
103  |      |      |   [Musa===============][Nur==========================]|
104  |      |   [Isa=====================================][Zaid========]   |
floor 2
201  |   [Amin######################]{Kano========}   |   [Rana===========]|
202  |   [Bilal###################################]   |   [Idris==========]|
203  |   [Yusuf###################################][Hana===============]   |
floor 3
301  |      |   [Adam=============================][Lina========]   |      |
302  |      |      |      |      |      |      |   [Dina========]   |      |
303  |      |   [Umar===============][Said========][Reem========]   |      |
304  |      |   [Taha======================]   |   [Aziz===============]   |
floor 4
401  |   [Badr######################][Saad======================]   |      |
402  |      |   [Fahd=============================][Maha==================]|
one floor: {Kano}
```

**Input:** `--today 21Apr --group New --rooms 1 --arrive 24Apr --depart 27Apr`, with or without
`--max-moves 1`.

**Right answer:** exit 0, with one move. Kano goes to 302, which is empty until 27 Apr, and New takes
201. README.md says that the default effort suits up to 1,000 rooms, and the ticket that a group
which fits within the cap gets its chart.

**What it did:** after 4 s, exit 3, `New may still fit: the search found no way within its limit`.
It finds the move with `--effort 40000`, or at once without the `one floor:` line, though that line
can't restrict a group of one room.

On generated charts of 12 to 200 rooms, it missed 64 of 39,000 one-move plans. In 18 of those it
exited with 0 and a plan of **7 to 178 moves**. The worst still had 78 at `--effort 40000`, after
136 s. It missed none of 15,000 where every marked group had two rooms or more. A marked group of one
room is what `--rooms 1 --one-floor` leaves on a chart.

### Bug 2: a hotel of 12 rooms is still undecided after three minutes

```
room |20 Apr|21 Apr|22 Apr|23 Apr|24 Apr|25 Apr|26 Apr|27 Apr|28 Apr|29 Apr|
floor 1
101  |   [Ali#####################################]   |   [Omar===========]|
102  |   [Huda########]   |   [Sami====================================]   |
103  |   [Musa####################################][Nur===================]|
104  |      |      |      |   [Isa=====================================]   |
floor 2
201  |   [Zaid########][Amin===============][Rana======================]   |
202  |   [Bilal##############]   |      |   [Idris==============]   |      |
203  |   [Yusuf##############][Hana========][Adam===============]   |      |
204  |      |   [Lina===============]   |   [Dina======================]   |
floor 3
301  |      |   [Umar======================]   |   [Said===============]   |
302  |   [Reem########][Taha=============================]   |      |      |
303  |   [Aziz########]   |      |      |   [Badr========][Saad========]   |
304  |   [Fahd########][Maha===============][Hud=========][Lut=========]   |
```

**Input:** the same options, without a cap.

**Right answer:** exit 1, in seconds. On the night of 26 Apr, New would need the last of the 12
rooms. But 101 is free for that night alone, between two stays that can't move, and nobody stays for
just that night. A plain exact search in Python takes 1 ms. README.md warns of staying undecided
only in a large hotel that's almost full of one-floor groups, and this one has none.

**What it did:** exit 3, `Try a higher --effort`, and the same at `--effort 40000`, after 175 s.

In busy generated hotels of 12 or 16 rooms, 182 of 4,154 requests for one or two rooms were undecided
at the default effort, though each night had enough free rooms. At least 175 of them can't fit.

### For the owner to decide

Each of these follows README.md or NOTES.md, and was seen. Each could hurt the desk without warning.
1. **A checked-in guest's second bar can move.** With `[Ali##][Ali==]` in one room, as for a stay
   that was extended, the second bar was sent to another room.
2. **A one-floor group can be split by a slip.** If one of Kano's bars says `{Kanu}`, it's another
   group, and was moved to another floor. So was a `{Kano}` bar when the file had lost its last line,
   the `one floor:` line.
3. **A row that's out of line is accepted.** If a margin is a cell longer than the others, a bar that
   stands under 11 May is read as 10 May. The new group was given that room for the night of 11 May.
4. **Days left out at a month's end aren't noticed.** On `28 May|1 Jun`, a group got five nights, of
   which three aren't on the chart.
5. **A note at the end of a report's line is lost.** `NOT YET TOLD, call the agent`, two spaces after
   a move, was dropped with that line on the next run.
6. **A booking number pins a stay.** `[#4521 Idris===]` counts as checked in, and a group that would
   have fitted was refused.
7. **A cap that plainly can't be met may get "may still fit".** Bug 2's request with `--max-moves 0`
   exits with 3, though no room is free for it. This is the rule that the cap goes unmentioned when
   the search finds no plan. NOTES.md already asks about the related case, where it finds a long one.

## 2027-01-08, a second look, at 16c7c8d

Two more bugs, both in the search. No plan that I audited broke a rule, and no refusal or "fewest
possible" that I checked was false.

**Tried.**
- 2,955 requests in hotels of 24 to 200 rooms, where a separate exact solver found the best plan to
  have 2 to 8 moves. Also 200,000 in hotels of 16 to 30 rooms, looking only for missed plans.
- 60 seasons of 90 requests each, with `--today` advancing and each plan audited and fed back in.
- The time that a given `--effort` takes, on 4,286 charts of many shapes. On 32 more, raising it
  never gave a longer plan.
- Groups of up to 326 rooms, or every free room, on charts of 1,000 rooms and up to 360 days.
- Links, pipes, a folder, closed input and output, UTF-16, line endings, writing to the chart that's
  being read, and options that are repeated, unquoted or cut short.

### Bug 3: a plan of two moves is missed, with no marked group of one room

This may share a cause with bug 1, but mending just the groups of one room would leave it.

```
room |20 Apr|21 Apr|22 Apr|23 Apr|24 Apr|25 Apr|26 Apr|27 Apr|28 Apr|
floor 1
101  |      |      |   [Ali=======================]   |      |      |
102  |      |      |   [Omar======================]   |      |      |
103  |      |      |   [Huda======================]   |      |      |
104  |      |      |   [Sami========]   |      |      |      |      |
floor 2
201  |   [Musa###############]   |      |      |      |   [Nur=====]|
202  |   [Isa################]   |      |      |      |   [Zaid====]|
floor 3
301  |      |      |   [Amin========]   |      |      |      |      |
302  |      |      |   [Rana========]   |      |      |      |      |
303  |      |      |   [Bilal=======]   |      |      |      |      |
304  |      |      |   [Idris==============]   |      |      |      |
305  |      |      |   [Yusuf=======]   |      |      |      |      |
floor 4
401  |   [Hana###############]{Kano========}   |      |      |      |
402  |   [Adam###############]{Kano========}   |      |      |      |
403  |      |      |   [Lina========]   |      |      |      |      |
404  |      |      |   [Dina===============]   |      |      |      |
one floor: {Kano}
```

**Input:** `--today 21Apr --group New --rooms 1 --arrive 23Apr --depart 28Apr`, with or without
`--max-moves 2`.

**Right answer:** exit 0, with two moves. Kano goes to 201 and 202, which are empty from 23 to 27 Apr,
and New takes 401. README.md says that the default effort suits up to 1,000 rooms, and this hotel has
15, with one marked group.

**What it did:** after 4 s, exit 3, `New may still fit: the search found no way within its limit`.
It finds the plan with `--effort 40000`.

Every marked group on the generated charts had two rooms or more. It missed the best plan in 8 of
the 2,955 requests, and in 33 of the 200,000. Mostly it exited with 3, but it also printed **34 moves
where 8 would do** in 60 rooms, and 15 where 6 would do in 24.

### Bug 4: the default effort takes minutes when marked groups have many stays

This prints a season of 400 rooms. Each of ten agents has 38 of a floor's 40 rooms, for 30 parties
of four nights, one after another.

```python
from datetime import date, timedelta
print("room |" + "".join(f"{date(2027, 3, 1) + timedelta(day):%d %b}|" for day in range(121)))
for floor in range(1, 11):
    print("floor", floor)
    bars = "   " + ("{" + f"Agent{floor}".ljust(26, "=") + "}") * 30 + "   |"
    for room in range(40):
        print(f"{floor * 100 + room:<5}|" + (bars if room < 38 else "      |" * 121))
print("one floor:", *(f"{{Agent{floor}}}" for floor in range(1, 11)))
```

**Input:** `--today 1Mar --group New --rooms 3 --arrive 10Mar --depart 14Mar --one-floor`.

**Right answer:** one in seconds. README.md allows that such a hotel may stay undecided, but says that
the default effort "takes about five seconds". The group can't fit, since no two agents can share a
floor, and each leaves only two rooms.

**What it did:** printed nothing for **114 s**, and then exited with 3 and `Try a higher --effort`.
With 58 of 60 rooms and 45 parties for each agent, it took **280 s**. The same machine runs out of
steps on bug 3's chart in 4 s.

### For the owner to decide

Both were seen, and neither comes with a warning.

8. **Of an option that's given twice, only the last counts.** On examples/types.txt,
   `--rooms "1 double" --rooms "1 quad"` exits with 0, books only the quad, and moves Omar for it.
   `--max-moves 0 --max-moves 9` printed a plan of two moves.
9. **A stay that's over still ties its group to a floor.** Kano is marked, left 101 on 11 May, and
   comes back on 13 May, as after a trip to Medina. On 12 May, a new group was refused that would
   have fitted with Kano's second stay on floor 2.
