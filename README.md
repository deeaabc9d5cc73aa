# Trail Signs That Agree

Rounds the distances on a park's signposts together. Each trail segment gets one rounded length, and
every sign shows the sum along its route, so the numbers count down properly in both directions. The
lengths are chosen to keep long journeys accurate, and to keep as many existing signs as possible.
A sign is one line of a post: a destination, an arrow and a distance.

    stet release -o out/trail-signs
    out/trail-signs examples/cedar-ridge.txt

The report begins like this, and goes on with the rounded segments, each post's wording, and a list
of the signs to replace, remove and add:

    SUMMARY
      12 signs on 6 posts, rounded to 0.5 mi.
      Outside the permitted error of 0.4 mi or 5%, whichever is more: none.
      Keep 5, replace 1, remove 0, add 6.
      No rounding does better.

    CONTRADICTIONS IN THE EXISTING SIGNS
      Trailhead says Summit 3.0 mi, but further on Footbridge says Summit 3.0 mi.

Any signs left outside the permitted error are listed right after the summary, and the exit code is
then 1. It's 2 for bad input, and 3 if the report couldn't be written. It's 4 if the plan is over the
budget, even if signs are outside too.

## The park file
Name the file, or pass it on standard input. Its lines may come in any order.

    unit mi                          # Only a label. It's mi if left out.
    step 0.5                         # Signs show multiples of this.
    tolerance 0.3, 5%                # The permitted error. It's one step if left out.
    segment Gate, Fork, 1.2          # A measured trail, with a post at each end.
    segment Fork, Summit, 1.7
    destination Summit               # Shown on every post, unless `nearest` is given.
    destination Gate, from Summit    # Shown along the routes from the posts listed.
    sign Gate, Summit, 3, via Fork   # The post Gate says "Summit 3" today.
    nearest 3                        # Optional: each post shows its 3 nearest destinations.
    price 40, visit 120              # Optional: what a new sign and a visit to a post cost.
    budget 2000                      # Optional: the most to spend. It needs a price.

A tolerance is a length, a percentage of the measured distance, or both, and then the larger counts.
Numbers may have four decimal places, and go up to 400,000. Decimals take a point, so
`tolerance 2,5%` is refused: write `2.5%`, or `2, 5%` for a length and a percentage.

Names can't contain commas. Their case doesn't matter, and nor do extra spaces, unusual ones or
invisible characters. There are two exceptions: Turkish `ı` doesn't match `I`, and a line with an
invisible direction mark, such as U+200E, is refused. The marks within each of these groups count as
the same, and the report spells a post as its first segment line does:

    ' ‘ ’ ʻ ʼ        " “ ”        - ‐ ‑ – —

`via` names the next post that the sign points to. A sign needs one where shortest routes to its
destination leave its post by two or more segments, and the file is refused until it has one.
Anywhere else, a sign without `via` is taken to point along the shortest route. The program can't
check this, so give the `via` of any sign that may point another way.

Posts aren't declared, so a misspelled name in a segment makes a new post. The report lists each
post that's named only once outside comments, in the file's order, under NAMES USED ONLY ONCE. A
true dead end may be there too, so the list changes neither the plan nor the exit code. A slip made
twice isn't caught.

## Where routes tie
The way back between two destinations is always the way there, so arrows along equally short ways
can conflict, and then some have to be turned. These two hold in a park of any size:
- If you put up any part of the plan that a park gets with no signs, the next run keeps all of those
  arrows. That's so even if the plan had a `nearest` line that you've since deleted.
- No arrow is turned if it could be put back by itself, or by changing only new signs for its own
  destination.

In a park of up to 30 posts, arrows that can all be followed always are. Where they can't, no plan
follows one more without turning or removing a sign that's kept. That leaves aside the signs that
are removed as not among the nearest, since no route is bent to pass one.

A larger park gets the same search, but with two limits, whatever the effort:
- It stops after 200 million steps, which take up to about 40 seconds. Grids of equal segments with
  400 posts and 31 destinations have needed under 10 seconds. Some with 900 reach the limit.
- It isn't begun if there are over a million posts and segments to consider, counting each once for
  every destination, and once for every pair of destinations whose tied routes may use it. A grid of
  900 posts is within that with 30 destinations, but not with 100.

Past those limits, arrows may be turned that could all have been followed, and the report doesn't
say so. A later run may also route the missing signs differently. So in a park that large, take each
stage of the work from the first plan.

Where no arrow settles a tie, a hiker may take either way. Distances are only reported as
contradicting each other if they do so whichever way that is. Two destinations' signs for each other
always have to agree.

## Showing only the nearest
With `nearest 3`, each post shows the three that are nearest to it of the destinations with no
`from`. The number is a whole one, from 1 to 1000000. Nearness is the measured length of the
shortest route, and of two that are equally near, the earlier destination line comes first. A post
doesn't count itself, or a place that no trail leads to, which is still reported. Destinations with
a `from` are signed as usual, and aren't among the three.

A post may show more, since a signed route never has a gap. With `nearest 1`, if the destination
Gate shows a distant Lake, so does every post on the way, even one whose own nearest is Gate.

Any other sign for a farther destination is removed, as "not among the nearest". It's priced like
any removal, and is left out of the contradictions. It still needs its `via` at a tie, but the
routes are laid out without its arrow, and its distance doesn't affect the rounding.

## Prices and budgets
Each sign that's replaced or added costs the price. Each post on the replacement list costs one
visit, even for a removal alone, and visits are free if `, visit …` is left out. Amounts go from 0
to 100000000, with at most two decimals and no commas, and a sign's price is above 0. The summary
then gives the cost, and a last section, COST BY POST, breaks it down:

    Cost 1,242.50, for 1 new sign and 2 visits.
    Over the budget of 1,000.00 by 242.50.

Money never buys half a plan. If nothing found fits the budget, the cheapest plan found is printed
whole. Once a plan is up and its signs are entered with their arrows, `budget 0` keeps it as it is.
A plan that shows a distance above 400,000 can't be entered again, since a sign line can't give one.

At the same effort, adding either line never gives a worse plan, by 1 to 4 below, and a budget equal
to any cost that you were quoted is met. On a park that the search can't settle, a larger budget may
happen to get a less accurate plan than a smaller one.

## How the rounding is chosen
Routes are the shortest as measured. A segment may be rounded up or down, or further if it stays
within the permitted error, but never to zero. Among those roundings, the search wants, in order:

1. the least amount over the budget, if there is one
2. the fewest signs outside the permitted error, and then the fewest whole steps outside it
3. the lowest cost, if there's a price
4. the most existing signs kept
5. the least error, added up over all the signs

"No rounding does better" means that the search settled 1 to 4 for these routes, as it usually does
with up to about 30 posts. Otherwise the report says that this is the best found, and `--effort 10`
searches up to ten times as long. That's worth doing before you order signs for a large park, since
a later run that finds a more accurate rounding will ask to replace new signs too, as far as any
budget allows. A higher effort may happen to cost more, though, and so miss a budget that a lower
one met.

At the usual effort, 1,000 signs take 2 to 7 seconds, and 27,000 take up to about 20. A price makes
that up to twice as long, and with a budget too it's about three times.

## What's proved, and what's only tested
Most proofs begin with the park as it was read, and end with the plan and the replacement list
before they're printed. They cover runs that finish. These hold whatever rounding the search picks:
- Each post that should show a destination gets its sign, or is listed as having no route. Those are
  the posts after `from`, or all if there's no `from`, and any that has a sign for it today. A post
  is only listed if no walk leads there.
- With `nearest 3`, a post may go without a destination, but only if three others come before it
  there. So every post shows each of its three nearest, and a sign for one of those is never removed
  as "not among the nearest". The same goes for any other number.
- Following a sign's arrows takes you along real segments to its destination. Every post on the way
  shows that destination, and no other walk is shorter as measured.
- A sign shows the next sign's distance plus the rounded segment between them, and the last sign
  shows just its segment. So distances always fall, and none is zero.
- A segment has one length, a multiple of the step, whichever way it's walked. Where two posts show
  each other, the way back is the way there, and the two distances are equal.
- A sign is listed as outside exactly when it's further than permitted from the sum of the measured
  segments that you'd walk.
- An existing sign is kept exactly when the plan has a sign with its post, destination, distance and
  arrow. If it has no `via`, its arrow is assumed to be right. Every other sign of the plan is made
  once, and nothing else is. A replacement has the old sign's post and destination.
- The cost is the price of each row of the replacement list that makes a sign, plus one visit for
  each post on it, and so is each post's share. The amount over the budget is exact. Laying the work
  out as rows, and the exit code, are only tested.

Two things are proved of any file that's accepted:
- No sign at a tie lacks its `via`, so the program never guesses between equally short ways.
- Once its lines are split into names, no destination is lost, nor any post that's listed after
  `from` or has a sign for it. The rest of reading is only tested: splitting the lines, matching
  names, the segments, every number and arrow, and a post's second sign for one destination.

When the report says "No rounding does better", it's proved that no allowed rounding beats the plan
on 1 to 4 above. That's for the routes that were chosen. Where routes tie, another choice may be
more accurate, or keep more signs.

These are proved even when the search gives up, as long as the effort stays the same:
- Adding the price line, the budget line or both never gives a worse plan, with both plans judged
  on 1 to 4 as they apply once it's added. So a tight budget may still cost accuracy.
- At the same prices, a budget that covers a quoted cost is met, whether the quote had another
  budget or none.
- With `budget 0`, the plan costs no more than it would with the segment lengths that the existing
  signs suggest. That nothing changes once a plan is up is only tested.

These proofs about the search share a gap. The search works from its own table of the park: each
segment's allowed lengths, the signs that depend on it, what each should show, and which posts need
a visit. It's only tested that the table is built rightly, that it's the same whatever the prices,
and that the cost worked out from it is the one in the report.

These are checked on every run, which stops with a panic if one fails:
- The chosen rounding has only allowed lengths, and scores what the search says. The proof of "No
  rounding does better" relies on this.
- When the search has narrowed down to one rounding, its estimate is that rounding's score.
- No post gets two signs for one destination, or one for itself.
- If one end of a segment has a route to a destination, so has the other.
- When a route is changed so that the way back matches, each new way is a shortest one.
- Nothing overflows, and every index is in range.

These are only tested:
- A `via` is only asked for at a tie, and the message has the first such sign's line and next posts.
  That's compared with a model on parks of up to 16 posts.
- The names used only once, which are compared with a count of the file's words.
- How ties between routes are settled. On grids of 16 posts with two destinations, no route turns
  fewer arrows. Part of a plan's arrows have to be followed in full, on grids of up to 400 posts.
  On grids of 16, a model tries to put back each turned arrow: by every plan, with up to five
  destinations, and by every change to its own destination's signs, with the search cut short too.
- With `nearest`, a post only shows a farther destination on the way from another post, and its
  other signs for farther ones get that reason and aren't among the contradictions. That's compared
  with a model on parks of up to 14 posts, and a script checks the printed signs and removals of one
  of 900. On 900 grids of 16 posts, the routes have to be the same without the removed signs, though
  NOTES.md has a rare exception.
- The search's table scores roundings as a plain model does, on parks of up to 30 posts. The whole
  search is compared with that model's best on parks of up to 9, or up to 4 with prices. Six
  priced parks of 25 posts have to be settled, with and without budgets.
- How good the answer is when the search gives up. On four parks of 100 to 324 posts that are built
  around a known good rounding, the usual effort has to do as well as that, and on the largest
  `--effort 3` has to save more signs. On four trails of 1,500 to 4,000 posts with no old signs,
  none may be left outside. Other parks may do worse, above all larger ones. On one park of 81
  posts, three budgets have to buy all the accuracy that they can.
- The contradictions, which are compared with a model that tries every way at an open tie. Wherever
  two routes' signs give a stretch with no open tie different lengths, a contradiction on that
  stretch has to be named. No distances may be named that come from one rounding, along any shortest
  ways, on parks of up to 16 posts.
- The reason that's given for each replacement, reading the file and printing the report. A script
  walks the printed signs of parks of up to 900 posts. It also works through the printed replacement
  list, which on parks of 64 posts starts from missing, wrong, doubled and turned signs. Another
  checks that each of 6,000 starts is printed, with its sign or as having no route. A third prices
  the printed replacement lists of parks of 81 posts, and checks the cost lines and the exit code.
