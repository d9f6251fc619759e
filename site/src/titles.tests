expect tidy("  ") == "A courtship"
expect tidy(" For\u{1} Zoë\u{ffff} ") == "For Zoë"
expect tidy("é".repeat(40)) == "é".repeat(30)
expect font_size("A courtship", 310.0) == 34.0
expect font_size("W".repeat(30), 310.0) == 10.0
