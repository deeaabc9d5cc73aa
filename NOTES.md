# Notes

## Open questions
There are none.

## Rules that must always hold
1. As I follow the signs to a place, the distance falls at each post by exactly the rounded length
   that I walked, and runs out as I arrive.
2. I never see the same distance twice on the way, however short a segment is.
3. A segment is as long going back as it was coming, and so is a journey between two destinations.
4. The signs take me by a shortest route, and no post on the way leaves my destination out.
5. Every sign that's outside the permitted error is listed, and no other is.
6. Once I've worked through the replacement list, every post says what the plan says, and I haven't
   taken down a sign that was already right.
7. If the report says that no rounding does better, none of the allowed ones does, on these routes.
8. Where two ways from a post are equally short, the program never guesses which way my sign there
   points.
9. Every post that should show a destination gets its sign, unless no trail leads there, and then
   I'm told. With `nearest`, every post shows each of its nearest destinations.
10. The cost is exactly what the printed replacement list comes to. It's within my budget, or else
    I'm told by how much it's over and the exit code is 4.
11. Once I've put up a plan and entered its signs with their arrows, a budget of 0 changes nothing,
    in a park of any size and at any effort. A plan with a distance above 400,000 can't be entered.
12. At the same effort, adding the price line or the budget line never gives me a worse plan than I
    got without it, by the order that then applies, leaving aside the total error.
13. Money never buys half a plan: rules 1 to 9 hold whatever the budget.
14. Distances that can all be right are never reported as contradicting each other. By rule 3, two
    destinations' signs for each other can't both be right if they differ, even across an open tie.
15. No arrow is turned that could simply have been left, and new signs may change so that it can
    stay. Within README.md's limits, arrows that can all be followed are.
16. If I put up any part of an unsigned park's plan and enter those signs, the next run turns none
    of their arrows, in a park of any size, and even if I've deleted its `nearest` line.

## Other rules
These are the ones that neither SPEC.md nor README.md gives.

### Reading the file
- A `#` starts a comment at the start of a line, or with a space on each side.
- The file is refused, with one mistake and its line, if two segments join the same posts, if a name
  isn't the end of any segment, or if a sign names a place that has no destination line. A missing
  `via` is only reported if there's no other mistake, and then it's the first.
- A tolerance's comma may have a digit directly on each side if the length has a decimal point, as
  in `0.3,5%`. Where such a comma is refused, the message shows how to write each valid meaning.

### Ties
- Ties are settled before any rounding. An existing arrow along a shortest way is followed, and if a
  post has two for one destination, it's the one that's earlier in the file. Other ties go to the
  segments that most arrows choose, and then to the one that's earliest in the file.
- If that makes the way back between two destinations differ from the way there, the two share a
  route that turns few arrows: the fewest, if the park has only those two destinations and no
  `nearest`. But the routes that the park has with no signs are taken if they follow more arrows,
  and any tie may change so that a turned arrow can be put back.
- Where a route passes a farther destination's sign, its arrow is followed like any other, but isn't
  counted toward other ties. Where arrows conflict, it may draw a shared route its way, but only if
  it has a `via`. Removing one that no route passes doesn't count as turning it, and may happen to
  one that was only passed because another arrow was turned. Rarely, a removed sign still decides a
  tie: where tied arrows conflict, two layouts can each be true to the signs they keep.

### Contradictions
- The contradictions reported are a distance that doesn't fall, a stretch of trail that's given two
  lengths, an arrow off the route, and a sign that leads nowhere.
- Two routes are compared from each post that shows both to the next. A conflict that only shows
  across several stretches needn't be named, though the replacement list resolves it.
- A tie is open if no sign there points along a shortest way, or if one that does isn't followed. A
  sign is only read against those that a hiker passes whichever way they go at open ties. Routes to
  two destinations aren't compared across an open tie, since each may take its own side.

### The plan and the report
- The same park file and effort always give the same report.
- A segment that no signed route takes is rounded to the nearest step, with a half going up.
- A post's signs are grouped by their arrows, with the nearest destination first.
- If a post has several signs for one destination, the right ones stay and the others are removed.
  If none is right, the first is replaced.
- A sign for a destination that no trail leads to is removed. Neither that, nor a post with no
  route, nor a contradiction changes the exit code.
- A visit for a removal counts in a priced rounding: it uses up budget, and other work at that post
  then needs no visit of its own.
- Visits are counted in the summary, and get their rows in COST BY POST, even when they're free.
