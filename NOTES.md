# Notes

## Open questions
- Do two destinations' signs for each other contradict, if they differ and an open tie lies between?
  A hiker could go out one way and back the other, but rule 3 says that the two are as long. So
  they're still reported.
- May new signs change so that an arrow can "simply be left"? It's taken that they may. Those for
  its own destination always can, and the others can within README.md's limits on the search.

## Rules that must always hold
1. As I follow the signs to a place, the distance falls at each post by exactly the rounded length
   that I walked, and runs out as I arrive.
2. I never see the same distance twice on the way, however short a segment is.
3. A segment is as long going back as it was coming, and so is a journey between two destinations.
4. The signs take me by a shortest route, and no post on the way leaves my destination out.
5. Every sign that's outside the permitted error is listed, and no other is.
6. Once I've worked through the replacement list, every post says what the plan says, and I haven't
   taken down a sign that was already right.
7. If the report says that no rounding does better, none of the allowed ones does, on these routes.
8. Where two ways from a post are equally short, the program never guesses which way my sign there
   points.
9. Every post that should show a destination gets its sign, unless no trail leads there, and then
   I'm told. With `nearest`, every post shows each of its nearest destinations.
10. The cost is exactly what the printed replacement list comes to. It's within my budget, or else
    I'm told by how much it's over and the exit code is 4.
11. Once I've put up a plan and entered its signs with their arrows, a budget of 0 changes nothing,
    in a park of any size and at any effort. A plan with a distance above 400,000 can't be entered.
12. At the same effort, adding the price line or the budget line never gives me a worse plan than I
    got without it, by the order that then applies, leaving aside the total error.
13. Money never buys half a plan: rules 1 to 9 hold whatever the budget.
14. Distances that can all be right are never reported as contradicting each other.
15. No arrow is turned that could simply have been left. Within README.md's limits, arrows that can
    all be followed are.
16. If I put up any part of an unsigned park's plan and enter those signs, the next run turns none
    of their arrows, in a park of any size, and even if I've deleted its `nearest` line.

## Other rules
- The same park file and effort always give the same report.
- A sign is one line of a post: a destination, an arrow and a distance. Replacements are counted
  that way.
- Accuracy comes before cost and keeping signs, on a second run too. As far as any budget allows, a
  sign is replaced whenever that brings another inside the permitted error, or takes a whole step
  off how far outside it is.
- A budget equal to any quoted cost is met at the same effort, even if that quote was made under
  another budget, or was over it.
- Amounts in the file have nothing between thousands: `budget 2,000` and `budget 2.000` are refused.
- A tolerance's comma with a digit directly on each side is refused, unless the length has a decimal
  point, as in `0.3,5%`. The message shows how to write each meaning that's a valid tolerance.
- Visits are counted in the summary, and get their rows in COST BY POST, even when they're free.
- The permitted error is one step unless it's given. It limits segments too, even where stretching
  one would save a sign, though rounding up or down is always allowed.
- Routes are the shortest as measured, so a sign that points along a longer way comes down. Ties are
  settled before any rounding, even where the other route would round better.
- Where routes tie, existing arrows are followed, unless that makes the way back between two
  destinations differ from the way there. The two then share a route that turns few arrows: the
  fewest, if the park has only those two destinations and no `nearest`. Other ties go to the
  segments that most arrows choose, and then to the one that's earliest in the file. But the routes
  that the park has with no signs are taken if they follow more arrows, and any tie may change so
  that a turned arrow can be put back.
- A farther destination's sign that no route passes is removed, which doesn't count as turning it.
  That may happen to one that was only passed because another arrow was turned.
- If a post has two arrows for one destination, along equally short ways, the one that's earlier in
  the file is followed.
- A post's signs are grouped by their arrows, with the nearest destination first.
- An existing sign starts a signed route, even if its destination's `from` leaves that post out. A
  sign for one of a post's farther destinations doesn't. Unless a route to that destination passes
  the post, the sign is removed as "not among the nearest", and is left out of the contradictions.
- A sign that's removed as not among the nearest still needs its `via` at a tie, but its arrow
  settles no ties, since those affect the rounding. If a route passes such a post, the arrow there
  is followed like any other, but isn't counted toward other ties. Rarely, a removed sign still
  decides a tie: where tied arrows conflict, two layouts can each be true to the signs they keep.
- What it costs to remove a sign counts in a priced rounding. The visit uses up budget, and other
  work at that post then needs no visit of its own.
- `via` is required at ties alone, where shortest routes to a sign's destination leave its post by
  two or more segments. The file is refused for the first sign that lacks one there, if it has no
  other mistake. Anywhere else, a sign with no `via` is taken to point along the shortest route.
- Posts aren't declared. Each that the whole file names only once is listed, in the file's order,
  which changes neither the plan nor the exit code. Every mention in a segment, destination or sign
  line counts, and comments don't.
- If a post has several signs for one destination, the right ones stay and the others are removed.
  If none is right, the first is replaced.
- A post with no trail to a destination is listed, and its sign for it is removed. That and
  contradictions don't change the exit code.
- The contradictions reported are a distance that doesn't fall, a stretch of trail that's given two
  lengths, an arrow off the route, and a sign that leads nowhere. Two routes are compared from each
  post that shows both to the next.
- A tie is open if no sign there points along a shortest way, or if one that does isn't followed. A
  sign is only read against those that a hiker passes whichever way they go at open ties. Routes to
  two destinations aren't compared across an open tie, since each may take its own side.
- A conflict that only shows across several stretches needn't be named. The replacement list still
  resolves it.
- A segment that no signed route takes is rounded to the nearest step, with a half going up.
- The file is refused, with one mistake and its line, if two segments join the same posts, if a name
  isn't the end of any segment, or if a sign names a place that has no destination line.
- A `#` starts a comment at the start of a line, or with a space on each side.
