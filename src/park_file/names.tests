import ./park_file { four_lines, parse }
import ./statements { Mistake }

test "a no-break space in a name doesn't make a second post" {
  park = parse(four_lines + "segment A, Mirror Lake, 1\nsegment Mirror\u{A0}Lake, C, 1")
  expect park.posts.map(post => post.name) == ["A", "B", "C", "Mirror Lake"]
}

test "an invisible character never makes a second post" {
  mark = each("\u{AD}", "\u{200B}", "\u{2060}", "\u{FE0F}", "\u{FEFF}")
  name = each("{mark}Old Mill", "Old Mi{mark}ll", "Old {mark} Mill", "Old Mill {mark}")
  lines = "segment A, Old Mill, 1\nsegment NAME, C, 1\nsign NAME, C, 1\nsign A, C, 2, via NAME"
  expect parse(four_lines + lines.replace("NAME", name))
    == parse(four_lines + lines.replace("NAME", "Old Mill"))
}

const look_alikes: List<Text> = ["'‘’ʻʼ", "\"“”", "-‐‑–—"]

test "two marks in a name are the same just when they're in one group, in any line" {
  marks = look_alikes.join("").char_list()
  (first, second) = (each(marks), each(marks))
  is_same = look_alikes.any(group => group.contains("{first}") and group.contains("{second}"))
  (name, other) = ("{first}Hawk{first}s Gap", "{second}Hawk{second}s Gap")
  start = four_lines + "segment A, {name}, 1\n"
  expect parse(start + "segment {other}, C, 1").posts.size == if is_same { 4 } else { 5 }

  lines = """
    segment NAME, C, 1
    destination NAME
    destination A, from NAME, NAME
    sign NAME, C, 1
    sign A, NAME, 1, via NAME
    """
  if is_same {
    expect parse(start + lines.replace("NAME", other)) == parse(start + lines.replace("NAME", name))
  }
}

test "a Turkish dotless i doesn't match I, and a direction mark is refused" {
  expect parse(four_lines + "segment A, Işık, 1\nsegment IŞIK, C, 1").posts.size == 5
  mark = each("\u{200E}", "\u{200F}", "\u{61C}", "\u{202A}", "\u{2066}")
  expect parse(four_lines + "destination A{mark}") fails Mistake { line: some(5), .. }
}
