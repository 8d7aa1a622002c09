// A field that finds a newcomer by name.
import text_search
import unicode
import widgets/combobox
import ../../src/newcomers

const most_matches = 20

// Enter picks the first, so a name that's typed in full comes before those that only contain it.
fn best_matches(choices: [combobox.Option], typed: Str) -> List<combobox.Option> {
  wanted = evenly_spaced(typed)
  var matches = choices.filter(it => text_search.contains(evenly_spaced(it.label), wanted))
  matches.sort_by(it => distance(evenly_spaced(it.label), wanted))
  matches.truncate(most_matches)
  matches
}

fn evenly_spaced(text: Str) -> Text { unicode.words(text).join(" ") }

fn distance(name: Str, wanted: Str) -> Int {
  if text_search.equals_no_case(name, wanted) { return 0 }
  rest = text_search.fold(name).strip_prefix(text_search.fold(wanted))?.size else return 3
  if rest == 0 { 1 } else { 2 }
}

// `on.pick` is given their id.
pub view PersonFinder(label: Str, left_out: [Text], on.pick: Text) {
  var typed = ""
  live everyone = Server.newcomers.list()
  live choices = (@everyone else [])
    .filter(person => not left_out.has(person.id))
    .map(person => combobox.Option { value: person.id, label: person.name })

  <combobox.Combobox
    aria-label={label}
    placeholder="{label}…"
    data-never-store=""
    mode={:auto_highlight}
    text={@typed}
    options={best_matches(@choices, @typed)}
    on.input={@typed = value}
    on.pick={
      @typed = ""
      await on.pick(value.value)
    }
  >
    view row(option) { {option.label} }
  </combobox.Combobox>
}
