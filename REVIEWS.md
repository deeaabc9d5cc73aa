# Reviews

## 2027-01-08, at 3d3201e

### Bug: a right sign is replaced, for a tie that doesn't involve it
    step 1
    segment Lake, Hut, 1
    segment Bench, East, 1
    segment Lake, Fork, 1
    segment Camp, Lake, 1
    segment Fork, East, 1
    segment Fork, West, 1
    segment East, Gate, 1
    segment West, Gate, 1
    segment Lake, Bench, 1
    destination Hut
    destination Gate
    destination Camp
    destination Lake
    sign Gate, Lake, 3, via East
    sign Gate, Camp, 4, via West
    sign Gate, Hut, 4, via West
    sign Fork, Gate, 2, via West
    sign East, Lake, 2, via Fork
    sign East, Camp, 3, via Fork

**The right answer** keeps East's "Lake 2 via Fork". It's exact, and points along a shortest route.
NOTES.md says that at a tie "existing arrows are followed, unless that makes the way back between two
destinations differ from the way there". East isn't a destination, and in the printed plan no route
between two destinations passes it. Enter that plan with just this arrow put back, and the program
itself says "Keep 28, replace 0". So one replacement, at Gate, is enough.

**What it did:** it said "Keep 4, replace 2" and "No rounding does better", and printed these lines.
The ranger is told of a contradiction that isn't one, and orders a sign that isn't needed.

    East says Lake 2 mi via Fork, but the route is via Bench.
    East   replace  Lake 2 mi via Fork  Lake 2 mi via Bench  points off the route

It's rare. An arrow that could have stayed, with nothing else changed, was turned on 11 of 30,000
grids of 6 to 12 posts with equal segments and random shortest arrows. Those had three or four
destinations, and some had `nearest`.

### Gaps for the owner to decide on
Each follows from README.md or NOTES.md, so none is counted as a bug. All were seen.
- **A decimal comma in a percentage is misread.** `tolerance 2,5%` is taken as 2 mi or 5%. With
  `step 0.5`, a sign that says 3 mi for a trail of 1.2 is then kept, and the exit code is 0. Only the
  summary's "2 mi or 5%" shows it. Should a comma between two digits be refused there?
- **Two kinds of apostrophe make two posts.** With `Devil's Gap` in two segments and `Devil’s Gap`
  in two more, a 2 mi walk was signed as a 7 mi detour, with no warning. It's "a slip made twice",
  but an easy one when lines are pasted from two sources. Should they be one name?
- **A second run can replace many new signs for a small gain.** On 400 posts with 25 destinations,
  `nearest 3` and `step 100` in meters, the plan left one sign 11 m beyond the permitted error, even
  at `--effort 10`. With that plan entered, the next run replaced 139 of its 1,238 signs to mend
  that one. A budget prevents it. Should the report say what the replacements buy?
- **A tie is settled before the rounding, though the other route may be exact.** With `step 1`,
  `tolerance 0.2` and `destination B, from A`, take A to X to B (0.5 and 2.5), and then A to Y to B
  (1 and 2). X's sign is left outside, and the report says "No rounding does better", with no word
  that it means on these routes. Going by Y, every sign is exact.
- **A sign with no `via` is kept even if it really points along a longer way.** The report doesn't
  say which arrows it assumed.
- **A post can show more than its `nearest`,** as in the first open question in NOTES.md.

### What was tried, with nothing else found
- 4,000 random parks of up to 7 posts, against a separate model: routes, `nearest`, `from`, sums,
  signs outside, signs kept, cost and exit code. Where there were under 3,000 roundings, all were
  tried. 6,000 grids of up to 25 posts with many ties had the same checks, without prices or trying
  every rounding. Each plan was entered again with `budget 0`, and nothing changed.
- Deleting the removed signs, on those parks that had no price and on the 30,000 grids. The routes
  never changed.
- Seven parks of 100 to 900 posts, with a known plan's signs partly lost or wrong, and a budget equal
  to their repair. Each budget was met, with no sign outside. Also adding `nearest` to fully signed
  parks, and up to eight copies of a park in one file.
- Parks of about 27,000 signs, as trails, grids and a star, which took 5 to 23 seconds. With
  `nearest 3`, 2,000 posts that are all destinations took 6 seconds and 1 GB.
- Odd numbers and names, an empty file, a folder, a full disk, and the report piped back in.

## 2027-01-08, at 54c3b75
A second look at the same code. The bug above is still open, and isn't repeated here.

### Bug 1: dozens of signs from the program's own plan are replaced as pointing off the route
This makes a grid of 400 posts with 31 destinations, plans it, and enters every ninth sign of the
plan as already up. Nothing else in the file changes.

    awk -v w=20 -v k=13 'BEGIN { print "step 1"
      for (i = 0; i < w*w; i++) if ((i+1) % w) print "segment P" i ", P" i+1 ", 1"
      for (i = 0; i < w*w-w; i++) print "segment P" i ", P" i+w ", 1"
      for (i = 0; i < w*w; i += k) print "destination P" i }' > tmp/park
    tmp/main tmp/park | awk '/^  P[0-9]+$/ { p = $1 }
      /^    P/ { print "sign " p ", " $1 ", " $2 ", via " $5 }' > tmp/signs
    awk 'NR % 9 == 1' tmp/signs | cat tmp/park - | tmp/main

**The right answer** keeps all 1,375, with no contradiction. NOTES.md says that at a tie "existing
arrows are followed, unless that makes the way back between two destinations differ from the way
there". The first plan follows them all, and with the whole of it entered, the program itself says
"Keep 12,369, replace 0".

**What it did:** it said "Keep 1,336, replace 39" and "No rounding does better", and listed lines
such as "P135 says P234 6 mi via P134, but the route is via P155". `--effort 10` changes nothing.
With `price 40` and `budget 439760`, which pays for just the missing signs, it says "Over the budget
of 439,760.00 by 1,560.00". For a smaller case, `w=7`, `k=2` and `NR % 8` turn one arrow of 150.

It's the same rule as in the bug above, but here no two arrows conflict, and it isn't rare where
ties are many and signs are few. On grids of equal segments with 25 destinations:
- With a random tenth of the plan up, arrows were turned in 5 of 40 parks of 100 posts, and in 11 of
  12 parks of 400. The worst lost 59 of 975 signs.
- With a whole `nearest 3` plan up, and that line then deleted, they were turned in 3 of 12 parks of
  400 posts. The worst lost 35 of 1,229.

It wasn't seen with 60% or more of a plan up, or where segments were a mix of 1, 2 and 3 long.

### Bug 2: signs that agree are reported as a contradiction, where the tie is at an unsigned post
    step 0.5
    segment Gate, Fork, 1
    segment Fork, East, 1.2
    segment East, Lake, 0.7
    segment Fork, West, 0.7
    segment West, Lake, 1.2
    destination Lake
    destination East
    sign Gate, Lake, 3, via Fork
    sign Gate, East, 2, via Fork
    sign East, Lake, 0.5, via Lake

**The right answer** has no contradiction. From Fork, the ways to Lake by East and by West are
equally short, and no sign says which to take. So nothing ties Gate's "Lake 3" to the trail through
East, and by West all three signs agree. Add `sign Fork, Lake, 2, via West`, and the program itself
finds no contradiction and says "Keep 4, replace 0". Signs that truly contradict each other would
still do so with one more beside them.

**What it did:** it printed this, with no word that it had chosen the way by East itself.

    The trail between Gate and East has 2 lengths:
      2.5 mi, as Gate says Lake 3.0 mi and East says Lake 0.5 mi
      2.0 mi, as Gate says East 2.0 mi

It also replaced Gate's "East 2". That part follows from "Ties are settled before any rounding" in
NOTES.md, so only the false contradiction is counted. It's rare: 1 of 6,300 parks of 6 to 16 posts
that had part of their own plan up. Five of the 6,300 had a sign replaced.

### Bug 3, a small one: two exceptions to how README.md says names are matched
It says "Their case doesn't matter, and nor do extra spaces, unusual ones or invisible characters."
So with `step 1` and `segment Gate, Işık, 1`, each of these should name that segment's post.
- `destination IŞIK`, which is its Turkish capitals, is refused: "no segment starts or ends at".
  In another segment line, that spelling makes a second post.
- `destination Gate` followed by U+200E, an invisible mark that comes with pasted text, is refused:
  "there's a control character in this line".

### Gaps for the owner to decide on
README.md allows both, so neither is counted as a bug. Both were seen.
- **A higher effort can cost more, and miss a budget that the usual effort meets.** Of 20 priced
  parks of 64 posts, one went from 17,120 to 17,160 at `--effort 3`, with no sign outside either
  way. Another was quoted 16,400, and with that budget, `--effort 3` was 40 over and exited with 4.
  The promises are "at the same effort", but README.md advises a higher one before ordering.
- **With a fine step, the search can miss a plan that keeps every sign.** On 64 posts measured in
  meters, with `step 1` or `step 10` and signs from one allowed rounding, 5 of 12 files had 1 to 5
  signs replaced. Four were then called over a budget that this rounding meets. The report did say
  that it was only the best found.

### What was tried, with nothing else found
- The ticket's second rule, against a build of fd7c9b4, on 15 parks of 100 to 13,000 posts. The
  reports were the same, and the times were close.
- Grids of up to 900 posts or 100 destinations with up to 40,000 random shortest arrows, with and
  without `nearest`. Each took under 4 seconds. Trails of up to 13,000 posts, 1,000 destinations or
  100,000 old signs took under 20.
- Putting up a plan and then adding a destination, adding `nearest` or raising it. No arrow turned.
- Trails of up to 100 posts and looped parks of up to 25, with a fine step and some signs from a
  known rounding. Every sign was kept.
- The example cut short at every byte, given twice, and read through links and pipes. Also other
  line endings, UTF-16, closed input and output, and the smallest and largest steps and prices.
