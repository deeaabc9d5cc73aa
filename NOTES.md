# Notes

## Open questions
- **Does accuracy come before keeping signs?** The spec asks for both. Accuracy wins here: a sign is
  replaced whenever that brings another inside the permitted error, or takes a whole step off
  how far outside it is. A ranger who would sooner keep signs can permit more error.
- **What is the permitted error?** The spec doesn't list it among the inputs. The park file may give
  it, and otherwise it's one rounding step.
- **May a sign point along a longer, scenic way?** Not here. A post has one route to a destination,
  the shortest as measured, and a sign that points another way comes down.
- **Is a sign a whole post, or one line of it?** One line: a destination, an arrow and a distance.
  Replacements are counted that way.

## Rules that must always hold
1. As I follow the signs to a place, the distance falls at each post by exactly the rounded length
   that I walked, and runs out as I arrive.
2. I never see the same distance twice on the way, however short a segment is.
3. A segment is as long going back as it was coming, and so is a journey between two destinations.
4. The signs take me by a shortest route, and no post on the way leaves my destination out.
5. Every sign that's outside the permitted error is listed, and no other is.
6. Once I've worked through the replacement list, every post says what the plan says, and I haven't
   taken down a sign that was already right.
7. If the report says that no rounding does better, none does.
