import ./sample_parks { park_of }
import ./survey { survey_destinations }

const post_a = PostId(0)
const post_b = PostId(1)

// From A, segments 0 and 2 begin the two shortest ways to D, and segment 4 is longer.
fn arrows_of(signs: Str) -> Arrows {
  park = park_of("""
    step 1; segment A, B, 1; segment B, D, 2; segment A, C, 2; segment C, D, 1; segment A, D, 9
    destination D; destination C; {signs}
    """)
  find_arrows(park, survey_destinations(park), park.signs)[0]
}

test "an arrow along a longer way, or for another destination, is left out" {
  expect arrows_of("sign A, D, 9, via D; sign A, C, 2, via C").by_post.is_empty()
}

test "twins that point the same way share an arrow, and the earlier way comes first" {
  arrows = arrows_of("sign A, D, 3, via C; sign A, D, 3, via B; sign A, D, 4, via C")
  expect arrows.by_post[post_a] == [
    Arrow { way: 2, signs: 2, is_assumed: false },
    Arrow { way: 0, signs: 1, is_assumed: false },
  ]
}

test "an arrow is only assumed if none of its signs has a via" {
  expect arrows_of("sign B, D, 2").first(post_b) == Arrow { way: 1, signs: 1, is_assumed: true }
  twins = each("sign B, D, 2; sign B, D, 2, via D", "sign B, D, 2, via D; sign B, D, 2")
  expect arrows_of(twins).first(post_b) == Arrow { way: 1, signs: 2, is_assumed: false }
}

test "a post's arrows are turned only if a route passes it and follows none of them" {
  lone = arrows_of("sign A, D, 3, via C")
  expect lone.are_turned(post_a, 0)
  expect not lone.are_turned(post_a, 2) and not lone.are_turned(post_a, none)
  expect not lone.are_turned(post_b, 1)
  expect not arrows_of("sign A, D, 3, via C; sign A, D, 3, via B").are_turned(post_a, 0)
}
