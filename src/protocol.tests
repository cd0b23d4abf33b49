test "points read back as they're written" (points: List<Waypoint>) {
  line = "book sat " + points.map(point => format_waypoint(point)).join(" ")
  expect parse(line) == :ask(:book("sat", points))
}

test "a point that's out of range or misspelled spoils the booking" {
  point = each(
    "1,36000,0",
    "1,0,18001",
    "1,0,-1",
    "1800000000000,0,0",
    "99999999999999999999,0,0",
    "1,0.5,0",
    "1,0",
    "1,0,0,0",
    ",,",
  )

  expect parse("book sat 1,0,0 {point}") == :ask(:book("sat", none))
}

test "no point is taken for a name" (point: Waypoint) { expect not is_name(format_waypoint(point)) }

// Writes each run of digits as a single 0.
fn shape_of(word: Str) -> Text {
  var shape = ""
  for character in word.chars {
    if character is not '0'..='9' {
      shape.push_char(character)
    } else if not shape.ends_with("0") {
      shape.push('0')
    }
  }

  shape
}

test "of all short words, just those that are three runs of digits between commas aren't names" {
  var words: List<Text> = [""]
  for _ in 0..7 {
    words = words.flat_map(word => ["0", "9", ",", "-", "a"].map(next => "{word}{next}"))
    for word in words { expect is_name(word) == (shape_of(word) != "0,0,0") }
  }
}

// It makes no difference that these are out of range for a point.
expect not is_name("1,36000,18001") and not is_name("99999999999999999999,0,0")

expect parse("book") is none
expect parse([0xff]) is none
expect is_name("ISS/ZARYA") and is_name("x".repeat(64))
expect not is_name("x".repeat(65)) and not is_name("a\u{1b}b") and not is_name("é")
expect not is_name("a\u{7f}") and not is_name("a b") and not is_name("")
