// When two names count as the same, for newcomers, targets and places, and which comes first.
import text_search
import unicode

// Names that read the same have the same key, whichever keyboard typed them. Accents still count.
pub fn key(name: Str) -> Text {
  var visible = ""
  for char in name.chars {
    if not unicode.is_default_ignorable(char) { visible.push_char(plain(char)) }
  }

  unicode.name_key(unicode.words(visible).join(" "))
}

// A name is saved as it was typed, so it may have spaces around it.
pub fn sort_key(name: Str) -> Text { text_search.fold(unicode.trim(name)) }

// A phone puts these in as one types.
table plain(char: Char) -> Char {
  '’' or '‘' or 'ʼ' or '`' or '´' => '\''
  '“' or '”'                      => '"'
  '\u{2010}'..='\u{2015}'         => '-'
  else                            => char
}
