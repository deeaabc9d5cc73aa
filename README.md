# Trail Signs That Agree

Rounds the distances on a park's signposts together. Each trail segment gets one rounded length, and
every sign shows the sum along its route, so the numbers count down properly in both directions. The
lengths are chosen to keep long journeys accurate, and to keep as many existing signs as possible.

    stet release -o out/trail-signs
    out/trail-signs examples/cedar-ridge.txt

The report begins like this, and goes on with the rounded segments, each post's wording, and a list
of the signs to replace, remove and add:

    SUMMARY
      12 signs on 6 posts, rounded to 0.5 mi.
      Outside the permitted error of 0.4 mi or 5%, whichever is more: none.
      Keep 5, replace 1, remove 0, add 6.
      No rounding does better.

    CONTRADICTIONS IN THE EXISTING SIGNS
      Trailhead says Summit 3.0 mi, but further on Footbridge says Summit 3.0 mi.

Any signs left outside the permitted error are listed right after the summary, and the exit code is
then 1. It's 2 for bad input, and 3 if the report couldn't be written.

## The park file
Name the file, or pass it on standard input. Its lines may come in any order.

    unit mi                          # Only a label. It's mi if left out.
    step 0.5                         # Signs show multiples of this.
    tolerance 0.3, 5%                # The permitted error. It's one step if left out.
    segment Gate, Fork, 1.2          # A measured trail, with a post at each end.
    segment Fork, Summit, 1.7
    destination Summit               # Shown on every post.
    destination Gate, from Summit    # Shown along the routes from the posts listed.
    sign Gate, Summit, 3, via Fork   # The post Gate says "Summit 3" today.

A tolerance is a length, a percentage of the measured distance, or both, and then the larger counts.
`via` is optional, and names the next post that the sign points to. Numbers may have four decimal
places, and go up to 400,000. Names can't contain commas, and their case doesn't matter.

## How the rounding is chosen
Routes are the shortest as measured. A segment may be rounded up or down, or further if it stays
within the permitted error, but never to zero. Among those roundings, the search wants, in order:

1. the fewest signs outside the permitted error, and then the fewest whole steps outside it
2. the most existing signs kept
3. the least error, added up over all the signs

"No rounding does better" means that the search settled 1 and 2 for these routes, as it usually does
with up to about 30 posts. Otherwise the report says that this is the best found, and `--effort 10`
searches up to ten times as long. That's worth doing before you order signs for a large park. At the
usual effort, 1,000 signs take about 2 seconds, and 27,000 take about 10.

## What's proved, and what's only tested
These are proved of the plan that's printed, whatever rounding the search picks:
- A sign shows the next sign's distance plus the rounded segment between them, and the last sign
  shows just its segment. So distances always fall, and none is zero.
- A segment has one length, a multiple of the step, whichever way it's walked.
- A sign is listed as outside exactly when it's further from its route's measurement than permitted.
- An existing sign is kept exactly when its distance and its arrow match the plan.

The proofs take as given the routes, their measurements, and which route a sign belongs to. These
are only tested:
- Routes are shortest and unbroken, and the way back between two destinations is the way there.
- "No rounding does better" is true. It's compared with trying every rounding of small parks. Only
  the bound that the search uses for each sign is proved.
- Working through the replacement list leaves every post as planned.
- Reading the file, finding contradictions and printing the report. A script walks the printed signs
  of a park with 900 posts.

Overflow and indexes are checked at run time.
