// One name, typed in different ways.
import ../share/skipper { Name }
import ./direct { empty_sheet }
import ./skippers
import ./team { contact }

// What a reader sees, and the ways in which keyboards and pasting produce it.
type Mark = a | n | e | i | sigma | one | two | gap

table Mark.ways(self) -> List<Text> {
  :a     => ["a", "A", "a\u{200b}", "\u{202a}a", "å", "Ä"]
  :n     => ["n", "N", "n\u{ad}", "\u{ff4e}", "ñ"]
  :e     => ["e", "é", "É", "e\u{301}", "e\u{200e}\u{301}"]
  :i     => ["i", "I", "ı", "İ", "í"]
  :sigma => ["σ", "ς", "Σ"]
  :one   => ["1", "\u{ff11}"]
  :two   => ["2", "²"]
  :gap   => ["", " ", "  ", "\u{a0}", "\t", "'", "’", "‘", "´", "`", "ʼ", "-", "–", "—", "\u{2011}"]
}

data Keystroke { mark: Mark, one_way: u8, another_way: u8 }
type Typing = List<Keystroke> where it.size <= 8

// The letters at the ends keep it from being blank.
fn typed_name(typing: Typing, way: fn(Keystroke) -> u8) -> Name {
  marks = typing.map(it => copy it.mark.ways()[Int(way(it)) % it.mark.ways().size])
  "M{marks.join("")}g"
}

fn as_read(typing: Typing) -> List<Mark> { typing.map(it => it.mark).filter(it => it is not :gap) }

fn is_taken_for_a_double(first: Name, second: Name, is_of_boat: Bool) -> Bool {
  var (db, tx, id) = empty_sheet()
  for name in [copy first, copy second] {
    listed = if is_of_boat { contact("Morag", name, 6, 2) } else { contact(name, "Petrel", 6, 2) }
    _ = skippers.add(edit db, edit tx, id, listed) catch _ { return true }
  }

  false
}

test "two names are one skipper's just if they read the same, however each was typed" (
  typing: Typing,
  other: Typing,
  is_of_boat: Bool,
) {
  name = typed_name(typing, it => it.one_way)
  expect is_taken_for_a_double(name, typed_name(typing, it => it.another_way), is_of_boat)
  expect is_taken_for_a_double(name, typed_name(other, it => it.another_way), is_of_boat)
    == (as_read(typing) == as_read(other))
}

fn characters_in(category: Str) -> List<Char> {
  bounds = unicode.category_ranges(category) else panic("there's no such category")
  var all = List<Char>()
  for range in bounds.chunks(2) {
    for code in range[0]..=range[1] { all.push(Char(code)) }
  }

  all
}

test "no punctuation or space in Unicode changes a name, and nor does any letter's capital" {
  for gap in characters_in("P") + characters_in("Z") + characters_in("Cf") {
    expect (gap, key("Sea{gap}Dog")) == (gap, key("SeaDog"))
  }

  for letter in characters_in("LC") {
    name: Text = "M{letter}g"
    for retyped in [unicode.upper(name), unicode.lower(name), unicode.nfd(name)] {
      expect (letter, key(retyped)) == (letter, key(name))
    }

    expect (letter, key(name)) != (letter, key("Mg"))
  }
}

test "quotes, dashes, accents and Turkish or Greek capitals don't make another skipper" {
  (first, second): (Name, Name) = each(
    (`"Möwe"`, "„Möwe“"),
    ("Havsula", "«Havsula»"),
    ("Hawai'i", "Hawaiʻi"),
    ("O'Neill", "O′Neill"),
    ("Sea Dog", "Sea\u{2212}Dog"),
    ("Işık", "IŞIK"),
    ("Deniz", "DENİZ"),
    ("Νίκος", "ΝΙΚΟΣ"),
    ("Seán", "Sean"),
    ("Søren", "SOREN"),
  )

  expect is_taken_for_a_double(first, second, each(false, true))
}

test "another letter or digit does, in any script" {
  (first, second): (Name, Name) = each(
    ("Tern 1", "Tern 2"),
    ("Petrel", "MV Petrel"),
    ("海丸", "山丸"),
    ("रीमा", "रमा"),
    ("パール", "パル"),
    ("パール", "バール"),
  )

  expect not is_taken_for_a_double(first, second, each(false, true))
}
