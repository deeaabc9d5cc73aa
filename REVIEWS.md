# Reviews

## 2027-01-08, at 3d3201e

### Bug: a right sign is replaced, for a tie that doesn't involve it
    step 1
    segment Lake, Hut, 1
    segment Bench, East, 1
    segment Lake, Fork, 1
    segment Camp, Lake, 1
    segment Fork, East, 1
    segment Fork, West, 1
    segment East, Gate, 1
    segment West, Gate, 1
    segment Lake, Bench, 1
    destination Hut
    destination Gate
    destination Camp
    destination Lake
    sign Gate, Lake, 3, via East
    sign Gate, Camp, 4, via West
    sign Gate, Hut, 4, via West
    sign Fork, Gate, 2, via West
    sign East, Lake, 2, via Fork
    sign East, Camp, 3, via Fork

**The right answer** keeps East's "Lake 2 via Fork". It's exact, and points along a shortest route.
NOTES.md says that at a tie "existing arrows are followed, unless that makes the way back between two
destinations differ from the way there". East isn't a destination, and in the printed plan no route
between two destinations passes it. Enter that plan with just this arrow put back, and the program
itself says "Keep 28, replace 0". So one replacement, at Gate, is enough.

**What it did:** it said "Keep 4, replace 2" and "No rounding does better", and printed these lines.
The ranger is told of a contradiction that isn't one, and orders a sign that isn't needed.

    East says Lake 2 mi via Fork, but the route is via Bench.
    East   replace  Lake 2 mi via Fork  Lake 2 mi via Bench  points off the route

It's rare. An arrow that could have stayed, with nothing else changed, was turned on 11 of 30,000
grids of 6 to 12 posts with equal segments and random shortest arrows. Those had three or four
destinations, and some had `nearest`.

### Gaps for the owner to decide on
Each follows from README.md or NOTES.md, so none is counted as a bug. All were seen.
- **A decimal comma in a percentage is misread.** `tolerance 2,5%` is taken as 2 mi or 5%. With
  `step 0.5`, a sign that says 3 mi for a trail of 1.2 is then kept, and the exit code is 0. Only the
  summary's "2 mi or 5%" shows it. Should a comma between two digits be refused there?
- **Two kinds of apostrophe make two posts.** With `Devil's Gap` in two segments and `Devil’s Gap`
  in two more, a 2 mi walk was signed as a 7 mi detour, with no warning. It's "a slip made twice",
  but an easy one when lines are pasted from two sources. Should they be one name?
- **A second run can replace many new signs for a small gain.** On 400 posts with 25 destinations,
  `nearest 3` and `step 100` in meters, the plan left one sign 11 m beyond the permitted error, even
  at `--effort 10`. With that plan entered, the next run replaced 139 of its 1,238 signs to mend
  that one. A budget prevents it. Should the report say what the replacements buy?
- **A tie is settled before the rounding, though the other route may be exact.** With `step 1`,
  `tolerance 0.2` and `destination B, from A`, take A to X to B (0.5 and 2.5), and then A to Y to B
  (1 and 2). X's sign is left outside, and the report says "No rounding does better", with no word
  that it means on these routes. Going by Y, every sign is exact.
- **A sign with no `via` is kept even if it really points along a longer way.** The report doesn't
  say which arrows it assumed.
- **A post can show more than its `nearest`,** as in the first open question in NOTES.md.

### What was tried, with nothing else found
- 4,000 random parks of up to 7 posts, against a separate model: routes, `nearest`, `from`, sums,
  signs outside, signs kept, cost and exit code. Where there were under 3,000 roundings, all were
  tried. 6,000 grids of up to 25 posts with many ties had the same checks, without prices or trying
  every rounding. Each plan was entered again with `budget 0`, and nothing changed.
- Deleting the removed signs, on those parks that had no price and on the 30,000 grids. The routes
  never changed.
- Seven parks of 100 to 900 posts, with a known plan's signs partly lost or wrong, and a budget equal
  to their repair. Each budget was met, with no sign outside. Also adding `nearest` to fully signed
  parks, and up to eight copies of a park in one file.
- Parks of about 27,000 signs, as trails, grids and a star, which took 5 to 23 seconds. With
  `nearest 3`, 2,000 posts that are all destinations took 6 seconds and 1 GB.
- Odd numbers and names, an empty file, a folder, a full disk, and the report piped back in.
