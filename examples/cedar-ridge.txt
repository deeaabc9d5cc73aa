# Cedar Ridge, measured by wheel.
unit mi
step 0.5
tolerance 0.4, 5%

segment Trailhead, Footbridge, 0.4
segment Footbridge, Fork, 1.2
segment Fork, Saddle, 0.7
segment Saddle, Summit, 0.9
segment Fork, Mirror Lake, 1.2
segment Mirror Lake, Summit, 2.1

destination Summit, from Trailhead
destination Mirror Lake, from Trailhead
destination Trailhead

# Each of these was rounded on its own.
sign Trailhead, Summit, 3
sign Trailhead, Mirror Lake, 3
sign Footbridge, Summit, 3
sign Fork, Summit, 1.5, via Saddle
sign Fork, Trailhead, 1.5
sign Summit, Trailhead, 3, via Saddle
