test "the blank and the direction controls are found anywhere, and no other character is" {
  var found = List<(Int, Disguise)>()
  (before, after) = each(("", "Ann"), ("An", "n"), ("Ann Lee", ""))
  for code in 0x2000..0x2900 {
    c = Char.of(code) else never
    if in_name("{before}{c}{after}") is some(disguise) { found.push((code, disguise)) }
  }

  controls = [0x202a, 0x202b, 0x202c, 0x202d, 0x202e, 0x2066, 0x2067, 0x2068, 0x2069]
  ohm_sign = (0x2126, Disguise.mixed_word)  // Unicode has it as a Greek letter.
  expect found == controls.map(code => (code, Disguise.direction)) + [ohm_sign, (0x2800, :blank)]
}

test "a word is mixed whatever is hidden between its letters" {
  (latin, other) = (each("n", "É", "ｎ"), each("\u{410}", "ї", "\u{391}", "ά"))
  for inner in [
    "",
    "\u{200b}",
    "\u{ad}",
    "\u{feff}",
    "\u{200e}",
    "\u{301}",
    "\u{1}",
    "2",
    "'",
    "’",
  ] {
    for word in ["{latin}{inner}{other}", "{other}{inner}{latin}"] {
      expect in_name(word) is some(:mixed_word) and in_name("Dr. {word} Lee") is some(:mixed_word)
    }
  }
}

test "each word may be in a different alphabet" {
  gap = each(" ", "\u{a0}", "-", "/", ", ")
  expect in_name(["Анна", "O'Lee", "Σοφία", "Jose\u{301}", "김민수Kim"].join(gap)) is none
}
