// When two names count as the same, for newcomers and for targets.
import unicode

pub fn key(name: Str) -> Text { unicode.name_key(name) }
