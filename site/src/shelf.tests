import shading { vec2 }

// Each number gives a different cup.
fn drawing(number: Int) -> Design {
  var cup = Cup.own.design()
  cup.trace(:wall, [vec2(30, 20), vec2(40 + F32(number), 20)])
  cup
}

fn shelf_of(names: [Text]) -> Shelf {
  var shelf = Shelf {}
  for number, name in names {
    cup = shelf.admit("id {number}", name, drawing(number), []) catch _ { panic("it was refused") }
    shelf.cups.push(cup)
  }

  shelf
}

test "each kind of bad name is refused, for its own reason" {
  (typed, refusal) = each<(Text, Refusal)>(
    ("", :no_name),
    ("   ", :no_name),
    ("\u{a0}\u{3000}", :no_name),
    ("good", :name_taken("Good")),
    (" GOOD ", :name_taken("Good")),
    ("CAFE\u{301}", :name_taken("Café")),
    ("TEARDROP", :name_taken("Teardrop")),
    ("painted Straw", :name_taken("Painted straw")),
    ("my cup 3", :name_like_my_cup),
    (" MY CUPBOARD", :name_like_my_cup),
    ("a".repeat(25), :long_name),
  )

  _ = shelf_of(["Good", "Café"]).admit("new", typed, drawing(9), []) catch found {
    expect found == refusal
    return
  }

  panic("it was allowed")
}

test "a name loses only the spaces at its ends, and may be 24 characters of any kind" {
  name = each<Text>(
    "a".repeat(24),
    "e\u{301}".repeat(24),
    "👩‍🚀".repeat(24),
    "<b>Tea</b>  ☕",
    "Not my cup",
    "Good 2",
  )

  expect shelf_of(["Good"]).name_for("new", "  {name}  ") == name
}

fn characters_where(is_wanted: fn(Char) -> Bool) -> List<Text> {
  var found = List<Text>()
  for code in 0..0xe1000 {
    if Char.of(code) is some(c) and is_wanted(c) { found.push("{c}") }
  }

  found
}

// These aren't spaces to Unicode, but that's how they're drawn.
const wide_blanks = "\u{2800}\u{3164}\u{ffa0}"

test "no character that shows nothing makes a name, or makes one different or longer" {
  shelf = shelf_of(["Café"])
  unseen = characters_where(
    c => (unicode.is_default_ignorable(c) or Int(c) < 9) and not wide_blanks.contains("{c}")
  )

  expect unseen.size > 4000
  for it in unseen {
    expect shelf.name_for("new", "{it} {it}") fails :no_name
    expect shelf.name_for("new", "{it} M{it}y {it} cup") fails :name_like_my_cup
    expect shelf.name_for("new", "Tear{it}drop {it}") fails :name_taken("Teardrop")
    expect shelf.name_for("new", "{it}cafe{it}\u{301}") fails :name_taken("Café")
    expect shelf.name_for("new", "a{it}".repeat(24)) succeeds
    expect shelf.name_for("new", "a{it}".repeat(25)) fails :long_name
  }
}

test "any run of spaces, of any kind, counts as one" {
  shelf = shelf_of(["Cup\u{a0} 1"])
  spaces = characters_where(c => c.is_space() or wide_blanks.contains("{c}"))
  expect spaces.size > 25 and shelf.suggested_name() == "Cup 2"
  for gap in spaces + spaces.flat_map(first => spaces.map(second => first + second)) {
    expect shelf.name_for("new", gap) fails :no_name
    expect shelf.name_for("new", "{gap}My{gap}cup") fails :name_like_my_cup
    expect shelf.name_for("new", "Earth{gap}mug{gap}") fails :name_taken("Earth mug")
    expect shelf.name_for("new", "Cup{gap}1") fails :name_taken("Cup\u{a0} 1")
    expect shelf.name_for("new", "a{gap}".repeat(12) + "b") fails :long_name
    expect shelf.name_for("new", "a{gap}".repeat(11) + "bc") succeeds
  }
}

test "names that look different can all be shelved, and keep their looks" {
  (england, wales) = ("\u{e0065}\u{e006e}\u{e0067}", "\u{e0077}\u{e006c}\u{e0073}")
  names: List<Text> = [
    "👩\u{200d}🚀",
    "👩🚀",
    "❤\u{fe0f}",
    "🏳\u{fe0f}\u{200d}🌈",
    "🏳\u{fe0f}🌈",
    "🏴\u{e0067}\u{e0062}{england}\u{e007f}",
    "🏴\u{e0067}\u{e0062}{wales}\u{e007f}",
    "Tear drop",
    "T\u{435}ardrop",
    "می\u{200c}نوش",
  ]

  expect shelf_of(names).cups.map(cup => cup.name) == names
}

test "an unseen character can't make a name read backward" {
  expect Shelf {}.name_for("new", "\u{202e}pordraeT") == "pordraeT"
}

test "a cup may take its own name in another case, but not its neighbor's" {
  shelf = shelf_of(["Good", "Dry"])
  expect shelf.name_for("id 0", "GOOD") == "GOOD"
  expect shelf.name_for("id 1", "GOOD") fails :name_taken("Good")
}

test "the lowest free number is suggested, whatever case the others are in" {
  expect Shelf {}.suggested_name() == "Cup 1"
  expect shelf_of(["Cup 4", "cup 2", "CUP 1", "Cup 03"]).suggested_name() == "Cup 3"
}

test "two cups are the same only if their drawings, lips and spouts are" {
  (shelf, cup) = (shelf_of(["Good"]), drawing(0))
  expect shelf.refusal_of(cup) == Refusal.already_shelved("Good")
  expect shelf.refusal_of(drawing(1)) is none
  expect shelf.refusal_of(Design { ..cup, lip: vec2(9, 9) }) is none
  expect shelf.refusal_of(Design { ..cup, spout: vec2(9, 9) }) is none
}

test "a cup whose wall has been rubbed out is refused, and so is a thirteenth" {
  var rubbed_out = drawing(0)
  rubbed_out.trace(:eraser, [vec2(30, 20), vec2(40, 20)])
  expect Shelf {}.refusal_of(rubbed_out) == Refusal.no_wall

  full = shelf_of(List.filled_by(12, number => "Cup {number}"))
  expect full.refusal_of(drawing(12)) == Refusal.full
  expect full.refusal_of(drawing(3)) == Refusal.already_shelved("Cup 3")
}

test "a cup that gave nothing still ranks above an unscored one, and ties go in the order saved" {
  var shelf = shelf_of(["New", "Spilled", "Dry", "Newer", "Good"])
  shelf.cups[1].score = Score { drunk: 0, held: 0, floating: 200 }
  shelf.cups[2].score = Score { drunk: 0, held: 200, floating: 0 }
  shelf.cups[4].score = Score { drunk: 190, held: 10, floating: 0 }
  shelf.cups.reverse()
  expect shelf.ranked().map(cup => cup.name) == ["Good", "Spilled", "Dry", "New", "Newer"]
}
