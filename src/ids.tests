// These are from Unicode's own lists: category Cc, White_Space and Default_Ignorable_Code_Point.
const invisible_ranges: List<(Int, Int)> = [
  (0x0000, 0x001f),
  (0x007f, 0x009f),
  (0x00a0, 0x00a0),
  (0x1680, 0x1680),
  (0x2000, 0x200a),
  (0x2028, 0x2029),
  (0x202f, 0x202f),
  (0x205f, 0x205f),
  (0x3000, 0x3000),
  (0x00ad, 0x00ad),
  (0x034f, 0x034f),
  (0x061c, 0x061c),
  (0x115f, 0x1160),
  (0x17b4, 0x17b5),
  (0x180b, 0x180f),
  (0x200b, 0x200f),
  (0x202a, 0x202e),
  (0x2060, 0x206f),
  (0x3164, 0x3164),
  (0xfe00, 0xfe0f),
  (0xfeff, 0xfeff),
  (0xffa0, 0xffa0),
  (0xfff0, 0xfff8),
  (0x1bca0, 0x1bca3),
  (0x1d173, 0x1d17a),
  (0xe0000, 0xe0fff),
]

test "of all characters, just those are invisible" {
  var found = List<Int>(), listed = List<Int>()
  for code in 0..=0x10ffff {
    if Char.of(u32(code)) is some(c) and is_invisible(c) { found.push(code) }
  }

  for (first, last) in invisible_ranges {
    for code in first..=last { listed.push(code) }
  }

  expect found == listed.sorted()
}
