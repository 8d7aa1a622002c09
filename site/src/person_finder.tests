// Names that are made of these are often inside one another, or differ only by an accent.
table Word | text: Str {
  an       | "An"
  ann      | "Ann"
  accented | "Ánn"
  joanna   | "Joanna"
}

test "whoever's name is typed as it reads is the first match, however many others match" (
  first: Word,
  rest: List<Word>,
  others: List<(Word, List<Word>)>,
  has_stray_spaces: Bool,
) {
  words = [Text(first.text)] + rest.map(it => Text(it.text))
  name = words.join(" ")
  saved: Text = if has_stray_spaces { "{words.join("  ")} " } else { copy name }
  rivals = others
    .map(((head, tail)) => ([head] + tail).map(it => Text(it.text)).join(" "))
    .filter(it => it != name)
  labels = rivals + List.filled(most_matches, Text("{name} Lee")) + [copy saved]
  choices = labels.map(label => combobox.Option { value: label, label })
  expect best_matches(choices, name.lower_ascii()).first()?.value == saved
}
