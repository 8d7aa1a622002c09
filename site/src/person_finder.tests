// Names that are made of these are often inside one another, or differ only by an accent. Each has
// the ways in which a keyboard may give it.
table Word | spellings: List<Text> {
  an       | ["An", "an"]
  ann      | ["Ann", "ANN", "A\u{200b}nn"]
  accented | ["Ánn", "a\u{301}nn"]
  joanna   | ["Joanna", "joanna"]
  irish    | ["O'An", "O’An"]
  double   | ["An-Jo", "An–Jo"]
}

const gaps: List<Text> = [" ", "  ", "\u{a0}"]

fn spelled(words: [Word], way: u8) -> Text {
  gap = gaps[Int(way) % gaps.size]
  name = words.map(it => it.spellings[Int(way) % it.spellings.size]).join(gap)
  if way % 5 == 1 { "{gap}{name}{gap}" } else { name }
}

fn first_match(labels: [Text], typed: Str) -> Text? {
  best_matches(labels.map(label => combobox.Option { value: label, label }), typed).first()?.value
}

test "whoever's name is typed as it reads is the first match, however many others match" (
  first: Word,
  rest: List<Word>,
  others: List<(Word, List<Word>)>,
  saved_way: u8,
  typed_way: u8,
) {
  words = [first] + rest
  (saved, typed) = (spelled(words, saved_way), spelled(words, typed_way))
  rivals = others.map(((head, tail)) => [head] + tail).filter(it => it != words)
  labels = rivals.map(it => spelled(it, typed_way))
    + List.filled(most_matches, Text("{typed} Lee"))
    + [copy saved]
  expect first_match(labels, typed) == saved
}

test "of two names that an earlier release saved alike, the one that's typed is first" {
  twins: List<Text> = ["O'Neil", "O’Neil"]
  for twin in twins { expect first_match(twins, twin.lower_ascii()) == twin }
}
