# Trail Signs That Agree

This command helps a park ranger put distances on signposts that agree with each other. Hikers lose
trust when one sign says three miles and the next, half a mile on, says three again.

You give it your measured trails, your destinations and the signs that are up today. It finds the
shortest routes and gives each trail segment one rounded length, so the distances count down
properly in both directions. It chooses those lengths to keep long journeys accurate, and to keep as
many of your signs as it can. It then prints each post's wording and a list of the signs to change.

## A first run
Build the command, and run it on the [example park](examples/cedar-ridge.txt):

    stet release -o out/trail-signs
    out/trail-signs examples/cedar-ridge.txt

The report begins like this:

    SUMMARY
      12 signs on 6 posts, rounded to 0.5 mi.
      Outside the permitted error of 0.4 mi or 5%, whichever is more: none.
      Keep 5, replace 1, remove 0, add 6.
      No rounding does better.

    CONTRADICTIONS IN THE EXISTING SIGNS
      Trailhead says Summit 3.0 mi, but further on Footbridge says Summit 3.0 mi.

It goes on with the rounded segments, each post's wording and the replacement list, which has
Footbridge's sign for Summit change to 2.5 mi. A sign is one line of a post: a destination, an arrow
and a distance. Any signs left outside the permitted error are listed right after the summary.

| Exit code | Meaning |
|-|-|
| 0 | Every sign is within the permitted error. |
| 1 | Some signs are outside it. |
| 2 | The input was refused. |
| 3 | The report couldn't be written. |
| 4 | The plan is over the budget, whether or not signs are outside. |

## Describing your park
Write a file like this one, and name it or pass it on standard input. Its lines may come in any
order, and it only needs a step, a segment and a destination.

    unit mi                          # This is only a label. It's mi if left out.
    step 0.5                         # Signs show multiples of this.
    tolerance 0.3, 5%                # This is the permitted error. It's one step if left out.
    segment Gate, Fork, 1.2          # A measured trail has a post at each end.
    segment Fork, Summit, 1.7
    destination Summit               # Every post shows this, unless `nearest` is given.
    destination Gate, from Summit    # The routes from the posts listed show this.
    sign Gate, Summit, 3, via Fork   # The post Gate says "Summit 3" today, and points to Fork.
    nearest 3                        # Each post shows its 3 nearest destinations.
    price 40, visit 120              # A new sign and a visit to a post cost this much.
    budget 2000                      # This is the most to spend. It needs a price.

A tolerance is a length, a percentage of the measured distance, or both, and then the larger counts.
An existing sign starts a signed route, even if its destination's `from` leaves that post out.

A sign needs its `via` where shortest routes leave its post by two or more segments, and the file is
refused until it has one. Anywhere else, a sign without `via` is taken to point along the shortest
route. The program can't check this, so give the `via` of any sign that may point another way.

## How the rounding is chosen
Routes are the shortest as measured. A segment may be rounded up or down, or further if it stays
within the permitted error, but never to zero. Among those roundings, the search wants, in order:

1. the least amount over the budget, if there is one
2. the fewest signs outside the permitted error, and then the fewest whole steps outside it
3. the lowest cost, if there's a price
4. the most existing signs kept
5. the least error, added up over all the signs

"No rounding does better" means that the search settled 1 to 4 for these routes, as it usually does
with up to about 30 posts. Otherwise the report says that this is the best found, and `--effort 10`
searches up to ten times as long. Do that before you order signs for a large park, since a later run
that finds a more accurate rounding will replace new signs too, as far as any budget allows.

## Prices and budgets
Each sign that's replaced or added costs the price. Each post on the replacement list costs one
visit, even for a removal alone, and visits are free unless you price them. The summary gives the
cost and any amount over the budget, and a last section breaks the cost down by post.

Money never buys half a plan. If nothing found fits the budget, the cheapest plan found is printed
whole. Once a plan is up and its signs are entered with their arrows, `budget 0` keeps it as it is.

At the same effort, a budget equal to any cost that you were quoted is met. But on a park that the
search can't settle, a larger budget may happen to get a less accurate plan, and a higher effort may
cost more, and so miss a budget that a lower one met.

## Showing only the nearest
With `nearest 3`, each post shows the three that are nearest to it of the destinations with no
`from`. Those with a `from` are signed as usual. Nearness is the measured length of the shortest
route, and the earlier destination line wins a tie. A post doesn't count itself, or a place that no
trail leads to, which is still reported. A post may show more than three, since a signed route never
has a gap.

Any other sign for a farther destination is removed, as "not among the nearest". It's priced like
any removal, and is left out of the contradictions. It still needs its `via` at a tie, but the
routes are laid out without its arrow, and its distance doesn't affect the rounding.

## Where routes tie
The way back between two destinations is always the way there, so arrows along equally short ways
can conflict, and then some have to be turned.
- If you put up any part of the plan that a park gets with no signs, the next run keeps all of those
  arrows, even if you've since deleted a `nearest` line.
- No arrow is turned if it could be put back by itself, or by changing only new signs for its own
  destination.
- Within the limits below, arrows that can all be followed are. Where they can't, no plan follows
  one more without turning or removing a sign that's kept. That leaves aside the signs that are
  removed as not among the nearest, since no route is bent to pass one.

Where no arrow settles a tie, a hiker may take either way, and distances are only reported as
contradicting each other if they do so whichever way that is. Two destinations' signs for each other
always have to agree.

## Names
Names can't contain commas. Their case doesn't matter, and nor do extra spaces, unusual ones or
invisible characters. But Turkish `ı` doesn't match `I`, and a line with an invisible direction
mark, such as U+200E, is refused. The marks within each of these groups count as the same, and the
report spells a post as its first segment line does:

    ' ‘ ’ ʻ ʼ        " “ ”        - ‐ ‑ – —

Posts aren't declared, so a misspelled name in a segment makes a new post. The report lists each
post that's named only once outside comments, in the file's order. That may be a true dead end, so
the list changes neither the plan nor the exit code. A slip made twice isn't caught.

## Limits
- Lengths have up to four decimal places, and go up to 400,000. A plan that shows a longer distance
  can't be entered again.
- Decimals take a point, so `tolerance 2,5%` is refused. Write `2.5%`, or `2, 5%` for a length and a
  percentage. A percentage has up to two decimal places, and goes up to 100.
- Amounts go from 0 to 100000000, with at most two decimals and no commas. A sign's price has to be
  above 0.
- `nearest` and `--effort` take whole numbers from 1 to 1000000.
- At the usual effort, 1,000 signs take 2 to 7 seconds, and 27,000 take up to about 20. A price
  makes that up to twice as long, and with a budget too it's about three times.

In a park of more than 30 posts, the search for a way to follow every arrow has two limits, whatever
the effort:
- It stops after 200 million steps, which take up to about 40 seconds. Grids of equal segments with
  400 posts and 31 destinations have needed under 10 seconds, but some with 900 reach the limit.
- It isn't begun if there are over a million posts and segments to consider, counting each once for
  every destination, and once for every pair of destinations whose tied routes may use it. A grid of
  900 posts is within that with 30 destinations, but not with 100.

Past those limits, arrows may be turned that could all have been followed, and the report doesn't
say so. A later run may also route the missing signs differently. So in a park that large, take each
stage of the work from the first plan.

## What's proved, and what's only tested
Most proofs begin with the park as it was read, and end with the plan and the replacement list
before they're printed. They cover runs that finish.

**These are proved, whatever rounding the search picks:**
- Each post that should show a destination gets its sign, or is listed as having no route, which
  only happens if no walk leads there. With `nearest`, a post only goes without a destination, or
  loses its sign as "not among the nearest", if that many others come before it.
- Following a sign's arrows takes you along real segments to its destination. Every post on the way
  shows that destination, and no other walk is shorter as measured.
- A sign shows the next sign's distance plus the rounded segment between them, and the last sign
  shows just its segment. So distances always fall, and none is zero.
- A segment has one length, a multiple of the step, whichever way it's walked. Where two posts show
  each other, the way back is the way there, and the two distances are equal.
- A sign is listed as outside exactly when it's further than permitted from the measured walk.
- An existing sign is kept exactly when the plan has a sign with its post, destination, distance and
  any `via`. Every other sign of the plan is made once, and nothing else is. A replacement has the
  old sign's post and destination.
- The cost, each post's share and the amount over the budget are exact for the rows of the
  replacement list.

**These are proved of any file that's accepted:**
- No sign at a tie lacks its `via`.
- Once its lines are split into names, no destination is lost, nor any post that's listed after
  `from` or has a sign for it.

**These are proved of the search,** for the routes that were chosen. Where routes tie, another
choice may be more accurate, or keep more signs.
- If the report says "No rounding does better", no allowed rounding beats the plan on 1 to 4 above.
- At the same effort, adding the price line, the budget line or both never gives a worse plan, by 1
  to 4 as they then apply. So a tight budget may still cost accuracy.
- At the same effort and prices, a budget that covers a quoted cost is met, whether the quote had
  another budget or none.
- With `budget 0`, the plan costs no more than it would with the segment lengths that the existing
  signs suggest.

The search works from its own table of the park. It's only tested that the table is built rightly,
that it's the same whatever the prices, and that the cost worked out from it is the report's.

**These are checked on every run,** which stops with a panic if one fails:
- The chosen rounding has only allowed lengths, and scores what the search says. The proof of "No
  rounding does better" relies on this, and on a like check of each rounding that it narrows down
  to.
- No post gets two signs for one destination, or one for itself.
- If one end of a segment has a route to a destination, so has the other.
- When a route is changed to match its way back or to follow an arrow, each new way is a shortest
  one.
- Nothing overflows, and every index is in range.

**These are only tested,** most of them against slow models or on generated parks:
- The rest of the file is read rightly, a `via` is only asked for at a tie, and the right names are
  listed as used once.
- Ties are settled as described above.
- With `nearest`, a post only shows a farther destination on the way from another post, and the
  signs that are removed don't affect the routes or the contradictions. NOTES.md has a rare
  exception.
- The search does well when it gives up. It has to match a known good rounding on a few parks of
  some hundreds of posts, but others may do worse, above all larger ones.
- Once a plan is up, `budget 0` changes nothing.
- The contradictions that are reported are the right ones.
- The rows of the replacement list, their reasons, the printed report and the exit code are right.

`stet prove` checks the proofs, and `stet test --scripts` runs all the tests. [NOTES.md](NOTES.md)
has the rules that must always hold, and the finer ones that this page leaves out.
