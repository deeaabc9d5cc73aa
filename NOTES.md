# Notes

## Open questions
- **Should `via` be required, at least where two routes tie?** It isn't. A sign with no `via` is
  taken to point along the route, and is kept if its distance is right. If it really points the
  other way, a hiker can see 2 and then 2 again, though the report says that nothing needs changing.
  The tie can also go the other way once the arrows around it have changed, so a run after the work
  may ask to replace it. Giving the sign its `via` avoids both.
- **Should new signs be safe from a second run?** They aren't, if the first run left signs outside
  and didn't say that no rounding does better. The second starts from the new signs, and may find a
  more accurate rounding. On one park of 64 posts, it replaced 100 of 504 to bring one more inside.
  The alternative is a limit on how many signs a gain in accuracy is worth.
- **Does accuracy come before keeping signs?** The spec asks for both. Accuracy wins here: a sign is
  replaced whenever that brings another inside the permitted error, or takes a whole step off
  how far outside it is. A ranger who would sooner keep signs can permit more error.
- **What is the permitted error?** The spec doesn't list it among the inputs. The park file may give
  it, and otherwise it's one rounding step.
- **May a sign point along a longer, scenic way?** Not here. A post has one route to a destination,
  the shortest as measured, and a sign that points another way comes down.
- **Does the permitted error limit a segment too?** Here it does, though rounding up or down is
  always allowed. A hiker can subtract one sign from the next, so no segment is stretched further,
  even to save a sign or to bring one inside. With a step of 0.1 and 0.25 permitted, signs of 1.0
  and 2.5 at 1.2 and 2.3 miles are each close enough, but one is replaced.
- **Is a sign a whole post, or one line of it?** One line: a destination, an arrow and a distance.
  Replacements are counted that way.
- **Should the search choose between tied routes?** It doesn't, so the order of the file can cost a
  sign or accuracy. With a step of 1, a trail of 0.2, 0.2 and 0.6 that's listed before a direct one
  of 1 is signed as 3. A right sign that says 1 is then replaced, unless it has its `via`.
- **Should posts be declared?** They aren't, so a misspelled name in a segment makes a new post. If
  that cuts a loop, the signs go the other way round, and nothing warns of it.
- **Should a conflict that only shows across several stretches be named?** It isn't, though the
  replacement list resolves it. For example, one route makes A to B 1 mile, a second makes B to C 1
  mile, and a third, with no sign at B, makes A to C 3 miles.

## Rules that must always hold
1. As I follow the signs to a place, the distance falls at each post by exactly the rounded length
   that I walked, and runs out as I arrive.
2. I never see the same distance twice on the way, however short a segment is.
3. A segment is as long going back as it was coming, and so is a journey between two destinations.
4. The signs take me by a shortest route, and no post on the way leaves my destination out.
5. Every sign that's outside the permitted error is listed, and no other is.
6. Once I've worked through the replacement list, every post says what the plan says, and I haven't
   taken down a sign that was already right.
7. If the report says that no rounding does better, none of the allowed ones does, on these routes.

## Other rules
- The same park file and effort always give the same report.
- Where routes tie, existing arrows are followed, unless that makes the way back between two
  destinations differ from the way there. The two then share a route that turns few arrows: the
  fewest, if the park has only those two destinations. Other ties go to the segments that most
  arrows choose, and then to the one that's earliest in the file. Routes are settled before any
  rounding.
- If a post has two arrows for one destination, along equally short ways, the one that's earlier in
  the file is followed.
- A post's signs are grouped by their arrows, with the nearest destination first.
- An existing sign starts a signed route, even if its destination's `from` leaves that post out.
- A sign with no `via` is taken to point along the route.
- If a post has several signs for one destination, the right ones stay and the others are removed.
  If none is right, the first is replaced.
- A post with no trail to a destination is listed, and its sign for it is removed. That and
  contradictions don't change the exit code.
- The contradictions reported are a distance that doesn't fall, a stretch of trail that's given two
  lengths, an arrow off the route, and a sign that leads nowhere. Two routes are compared from each
  post that shows both to the next.
- A segment that no signed route takes is rounded to the nearest step, with a half going up.
- The file is refused, with one mistake and its line, if two segments join the same posts, if a name
  isn't the end of any segment, or if a sign names a place that has no destination line.
- A `#` starts a comment at the start of a line, or with a space on each side.
