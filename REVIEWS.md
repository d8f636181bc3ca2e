# Reviews

## 2027-01-08, at ffde398

Two bugs, both in the search. No printed plan broke a rule, and no refusal was false.

**Tried.**
- 30,000 requests in hotels of up to nine rooms, with types, one-floor groups and caps, against a
  separate exact solver. All agreed, but for one that stayed undecided.
- 2,600 hotels of 12 to 200 rooms, each with its rows in three orders. No final answer was beaten.
- 45,000 charts with odd names, scripts, digits and invisible marks, feeding each plan back in. None
  crashed or fell out of line.
- Up to 10,000 rooms and 350 days (18 s at most), odd values of `--max-moves`, a chart given twice
  or cut short, and a full disk.

### Bug 1: a plan of one move is missed

```
room |20 Apr|21 Apr|22 Apr|23 Apr|24 Apr|25 Apr|26 Apr|27 Apr|28 Apr|29 Apr|
floor 1
101  |      |   [Ali=======================][Omar======================]   |
102  |      |   [Huda===============][Sami=============================]   |
103  |      |      |   [Musa===============][Nur==========================]|
104  |      |   [Isa=====================================][Zaid========]   |
floor 2
201  |   [Amin######################]{Kano========}   |   [Rana===========]|
202  |   [Bilal###################################]   |   [Idris==========]|
203  |   [Yusuf###################################][Hana===============]   |
floor 3
301  |      |   [Adam=============================][Lina========]   |      |
302  |      |      |      |      |      |      |   [Dina========]   |      |
303  |      |   [Umar===============][Said========][Reem========]   |      |
304  |      |   [Taha======================]   |   [Aziz===============]   |
floor 4
401  |   [Badr######################][Saad======================]   |      |
402  |      |   [Fahd=============================][Maha==================]|
one floor: {Kano}
```

**Input:** `--today 21Apr --group New --rooms 1 --arrive 24Apr --depart 27Apr`, with or without
`--max-moves 1`.

**Right answer:** exit 0, with one move. Kano goes to 302, which is empty until 27 Apr, and New takes
201. README.md says that the default effort suits up to 1,000 rooms, and the ticket that a group
which fits within the cap gets its chart.

**What it did:** after 4 s, exit 3, `New may still fit: the search found no way within its limit`.
It finds the move with `--effort 40000`, or at once without the `one floor:` line, though that line
can't restrict a group of one room.

On generated charts of 12 to 200 rooms, it missed 64 of 39,000 one-move plans. In 18 of those it
exited with 0 and a plan of **7 to 178 moves**. The worst still had 78 at `--effort 40000`, after
136 s. It missed none of 15,000 where every marked group had two rooms or more. A marked group of one
room is what `--rooms 1 --one-floor` leaves on a chart.

### Bug 2: a hotel of 12 rooms is still undecided after three minutes

```
room |20 Apr|21 Apr|22 Apr|23 Apr|24 Apr|25 Apr|26 Apr|27 Apr|28 Apr|29 Apr|
floor 1
101  |   [Ali#####################################]   |   [Omar===========]|
102  |   [Huda########]   |   [Sami====================================]   |
103  |   [Musa####################################][Nur===================]|
104  |      |      |      |   [Isa=====================================]   |
floor 2
201  |   [Zaid########][Amin===============][Rana======================]   |
202  |   [Bilal##############]   |      |   [Idris==============]   |      |
203  |   [Yusuf##############][Hana========][Adam===============]   |      |
204  |      |   [Lina===============]   |   [Dina======================]   |
floor 3
301  |      |   [Umar======================]   |   [Said===============]   |
302  |   [Reem########][Taha=============================]   |      |      |
303  |   [Aziz########]   |      |      |   [Badr========][Saad========]   |
304  |   [Fahd########][Maha===============][Hud=========][Lut=========]   |
```

**Input:** the same options, without a cap.

**Right answer:** exit 1, in seconds. On the night of 26 Apr, New would need the last of the 12
rooms. But 101 is free for that night alone, between two stays that can't move, and nobody stays for
just that night. A plain exact search in Python takes 1 ms. README.md warns of staying undecided
only in a large hotel that's almost full of one-floor groups, and this one has none.

**What it did:** exit 3, `Try a higher --effort`, and the same at `--effort 40000`, after 175 s.

In busy generated hotels of 12 or 16 rooms, 182 of 4,154 requests for one or two rooms were undecided
at the default effort, though each night had enough free rooms. At least 175 of them can't fit.

### For the owner to decide

Each of these follows README.md or NOTES.md, and was seen. Each could hurt the desk without warning.
1. **A checked-in guest's second bar can move.** With `[Ali##][Ali==]` in one room, as for a stay
   that was extended, the second bar was sent to another room.
2. **A one-floor group can be split by a slip.** If one of Kano's bars says `{Kanu}`, it's another
   group, and was moved to another floor. So was a `{Kano}` bar when the file had lost its last line,
   the `one floor:` line.
3. **A row that's out of line is accepted.** If a margin is a cell longer than the others, a bar that
   stands under 11 May is read as 10 May. The new group was given that room for the night of 11 May.
4. **Days left out at a month's end aren't noticed.** On `28 May|1 Jun`, a group got five nights, of
   which three aren't on the chart.
5. **A note at the end of a report's line is lost.** `NOT YET TOLD, call the agent`, two spaces after
   a move, was dropped with that line on the next run.
6. **A booking number pins a stay.** `[#4521 Idris===]` counts as checked in, and a group that would
   have fitted was refused.
7. **A cap that plainly can't be met may get "may still fit".** Bug 2's request with `--max-moves 0`
   exits with 3, though no room is free for it. This is the rule that the cap goes unmentioned when
   the search finds no plan. NOTES.md already asks about the related case, where it finds a long one.
