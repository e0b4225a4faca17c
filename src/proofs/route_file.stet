// What the lines of a route file mean, for the claims of the code that reads them.
part of route_file

spec fn begins_with(words: [Str], keyword: Str) -> Bool { words.size > 0 and words[0] == keyword }

// The line is blank, or has one of the forms in README.md.
spec fn is_in_format(words: [Str]) -> Bool {
  match words {
    [] => true
    ["panel", _, "at" | "on", _, _, _] => true
    ["panel", _, "at" | "on", _, _, _, "tilt" | "turn", _] => true
    ["panel", _, "at" | "on", _, _, _, "tilt", _, "turn", _] => true
    ["panel", _, "at" | "on", _, _, _, "turn", _, "tilt", _] => true
    ["hold", _, _, _] | ["hold", _, _, _, "single"] => true
    ["start" | "finish", _, _] => true
    else => false
  }
}

// A proof's strings have no limit on their size, and real ones do.
spec fn number_in(word: Str) -> F64? {
  if word.size <= Size.max_items() { word.to_float() } else { none }
}

spec fn length_at(words: [Str], at: Int) -> Centimeters? {
  if not (0 <= at < words.size) { return none }
  Centimeters.of(try number_in(words[at]))
}

// An angle follows its keyword, and is 0 if it's left out.
spec fn angle_after(words: [Str], keyword: Str) -> Degrees? {
  if words.size >= 7 and words[5] == keyword { return Degrees.of(try number_in(words[6])) }
  if words.size >= 9 and words[7] == keyword { return Degrees.of(try number_in(words[8])) }
  Degrees.of(0.0)
}

// Reads the words NAME at X Y Z [tilt DEGREES] [turn DEGREES].
spec fn panel_at(words: [Str]) -> Panel? {
  (x, y, z) = (try length_at(words, 2), try length_at(words, 3), try length_at(words, 4))
  Panel {
    origin: Origin { spot: Spot { x, y, z } },
    tilt: try angle_after(words, "tilt"),
    turn: try angle_after(words, "turn"),
    chain_length: 0,
  }
}

// Reads the words NAME on OTHER ACROSS UP [tilt DEGREES] [turn DEGREES]. The claims of `attach` say
// where that puts it.
spec fn panel_on(words: [Str], other: Panel) -> Panel? {
  other.attach(
    try length_at(words, 3),
    try length_at(words, 4),
    try angle_after(words, "tilt"),
    try angle_after(words, "turn"),
  ) catch _ {
    return none
  }
}

// The panel that the first `count` lines give this name. One that's on another can only see the
// lines before its own.
spec fn panel_named(lines: [List<Str>], count: Int, name: Str) -> Panel? {
  if not (0 < count <= lines.size) { return none }
  if not declares_panel(lines[count - 1], name) { return panel_named(lines, count - 1, name) }
  words = lines[count - 1][1..]
  if words.size > 2 and words[1] == "on" {
    panel_on(words, try panel_named(lines, count - 1, words[2]))
  } else {
    panel_at(words)
  }
}

spec fn declares_panel(words: [Str], name: Str) -> Bool {
  words.size > 1 and words[0] == "panel" and words[1] == name
}

// Each panel line among the first `count` gives a panel, with a name that wasn't taken.
spec fn gives_panels(lines: [List<Str>], count: Int) -> Bool {
  every i in 0..min(count, lines.size) {
    if begins_with(lines[i], "panel") {
      lines[i].size > 1
        and panel_named(lines, i, lines[i][1]) is none
        and panel_named(lines, i + 1, lines[i][1]) is not none
    }
  }
}

// If there's a current panel, it's the one that these words name.
spec fn is_panel_of(words: [Str], panels: Map<Text, Panel>, current: (Text, Panel)?) -> Bool {
  (name, surface) = current else return true
  begins_with(words, name) and identical(panels.get(name), some(surface))
}

// The words are NAME ACROSS UP [single].
spec fn describes_hold(words: [Str], panel_name: Str, surface: Panel, hold: Hold) -> Bool {
  begins_with(words, hold.name)
    and hold.panel == panel_name
    and hold.is_single_hand == (words.size > 3 and words[3] == "single")
    and length_at(words, 1) is some(across)
    and length_at(words, 2) is some(up)
    and panel.is_located(surface, across, up, hold.point)
}

// The words after "panel", on the last such line among the first `count`.
spec fn panel_above(lines: [List<Str>], count: Int) -> [Str] {
  if not (0 < count <= lines.size) { return [] }
  if begins_with(lines[count - 1], "panel") { return lines[count - 1][1..] }
  panel_above(lines, count - 1)
}

// These are the holds of the first `count` lines.
spec fn lists_holds(lines: [List<Str>], count: Int, holds: [Hold]) -> Bool {
  if not (0 < count <= lines.size) { return holds.size == 0 }
  if not begins_with(lines[count - 1], "hold") { return lists_holds(lines, count - 1, holds) }
  panel_words = panel_above(lines, count - 1)
  holds.size > 0
    and panel_words.size > 0
    and panel_named(lines, count - 1, panel_words[0]) is some(surface)
    and describes_hold(lines[count - 1][1..], panel_words[0], surface, holds[holds.size - 1])
    and lists_holds(lines, count - 1, holds[..holds.size - 1])
}

spec fn names_hands(words: [Str], left: Str, right: Str) -> Bool {
  words.size == 3 and words[1] == left and words[2] == right
}

// The hands are from the only line with this keyword among the first `count`, if there is one.
spec fn gives_hands(lines: [List<Str>], count: Int, keyword: Str, hands: Hands?) -> Bool {
  0 <= count <= lines.size
    and (if hands is some(given) {
      0 < given.line_number <= count and begins_with(lines[given.line_number - 1], keyword)
    })
    and every i in 0..count {
      if begins_with(lines[i], keyword) {
        hands is some(given)
          and given.line_number == i + 1
          and names_hands(lines[i], given.left, given.right)
      }
    }
}

// There's a line with this keyword, and it names the position's holds, left hand first.
spec fn gives_position(
  lines: [List<Str>],
  keyword: Str,
  holds: [Hold],
  position: Position,
) -> Bool {
  position.left < holds.size
    and position.right < holds.size
    and (any words in lines { begins_with(words, keyword) })
    and every words in lines {
      if begins_with(words, keyword) {
        names_hands(words, holds[position.left].name, holds[position.right].name)
      }
    }
}

spec fn have_distinct_names(holds: [Hold]) -> Bool {
  every a in 0..holds.size {
    every b in 0..a { holds[a].name != holds[b].name }
  }
}
