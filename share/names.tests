// The rules share `key` with the mutations, so their proofs wouldn't notice a mistake in it.

// Each row is one thing to a reader, and has the ways in which a keyboard or a paste may give it.
table Glyph  | spellings: List<Text> {
  a          | ["a", "A"]
  e          | ["e", "E"]
  e_acute    | ["é", "É", "e\u{301}"]
  digit      | ["2"]
  apostrophe | ["'", "’", "‘", "ʼ", "`", "´"]
  quote      | ["\"", "“", "”"]
  hyphen     | ["-", "\u{2010}", "\u{2011}", "–", "—"]
}

const spaces: List<Text> = [" ", "  ", "\u{a0}", "\t", " \u{200b} ", "\u{3000}"]
const unseen: List<Text> = ["", "", "\u{202a}", "\u{200e}", "\u{200b}", "\u{ad}", "\u{feff}"]

data Stroke { glyph: Glyph, starts_word: Bool, way: u8 }

fn typed(strokes: [Stroke]) -> Text {
  var text = ""
  for stroke in strokes {
    way = Int(stroke.way)
    if stroke.starts_word { text.add(spaces[way % spaces.size]) }
    text.add(stroke.glyph.spellings[way % stroke.glyph.spellings.size])
    text.add(unseen[way % unseen.size])
  }

  text
}

fn as_read(strokes: [Stroke]) -> Text {
  plain = strokes.map(it => "{if it.starts_word { " " } else { "" }}{it.glyph.spellings[0]}")
  Text(plain.join("").trim())
}

test "a name's key has all that a reader sees, and nothing else" (strokes: List<Stroke>) {
  expect key(typed(strokes)) == as_read(strokes)
}
