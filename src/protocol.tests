test "points read back as they're written" (points: List<Waypoint>) {
  line = "book sat " + points.map(point => format_waypoint(point)).join(" ")
  expect parse(line) == :ask(:book("sat", points))
}

test "a point that's out of range or misspelled spoils the booking" {
  point = each(
    "1,36000,0",
    "1,0,18001",
    "1,0,-1",
    "1800000000000,0,0",
    "99999999999999999999,0,0",
    "1,0.5,0",
    "1,0",
    "1,0,0,0",
    ",,",
  )

  expect parse("book sat 1,0,0 {point}") == :ask(:book("sat", none))
}

expect parse("book") is none
expect parse([0xff]) is none
expect is_name("ISS/ZARYA") and is_name("x".repeat(64))
expect not is_name("x".repeat(65)) and not is_name("a\u{1b}b") and not is_name("é")
expect not is_name("a\u{7f}") and not is_name("a b") and not is_name("")
