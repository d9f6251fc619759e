expect tidy("  ") == "A courtship"
expect tidy(" For\u{1} Zoë\u{ffff} ") == "For Zoë"
expect tidy("é".repeat(40)) == "é".repeat(30)
expect font_size("A courtship", 310.0) == 34.0
expect font_size("W".repeat(30), 310.0) == 10.0

expect file_name("For Jo & Zoë, 2027!") == "for-jo-zoë-2027"
expect file_name("Для Оли") == "для-оли"
expect file_name(" --For_Jo_2.png/ ") == "for-jo-2-png"
expect file_name("A courtship") == "a-courtship"
expect file_name("W".repeat(300)) == "w".repeat(30)

expect file_name(each("", "  ", "../?", "\u{1}", "\u{301}", "❤\u{fe0f}"))
  == "where-two-ripples-meet"

test "a file's name keeps any script's accents, but not an emoji's marks" {
  expect file_name("ZOE\u{308} Vie\u{323}\u{302}t") == "zoe\u{308}-vie\u{323}\u{302}t"
  expect file_name("नमस्ते, 水黽 ٢٠٢٧") == "नमस्ते-水黽-٢٠٢٧"
  expect file_name("ΟΔΟΣ 𐐀") == "οδος-𐐨"
  expect file_name("Jo❤\u{fe0f}Al 1\u{fe0f}\u{20e3}") == "jo-al-1"
}

test "a file's name has no hyphen at an end, or beside another" (typed: Text) {
  expect file_name(typed).split('-').list().all(word => not word.is_empty())
}
