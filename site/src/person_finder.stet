// A field that finds a newcomer by name.
import text_search
import unicode
import widgets/combobox
import widgets/toasts
import ../../share/names
import ../../src/newcomers

const most_matches = 20

// Enter picks the first, so a name that's typed in full comes before those that only contain it.
fn best_matches(choices: [combobox.Option], typed: Str) -> List<combobox.Option> {
  wanted = Spellings(typed)
  var matches = choices.filter_map(it => some((try distance(Spellings(it.label), wanted), it)))
  matches.sort_by(it => it.0)
  matches.truncate(most_matches)
  matches.map(it => it.1)
}

// One name, with less and less to tell it from another. Only an earlier release could save two that
// have the same key.
data Spellings { written: Text, key: Text, folded: Text }

fn Spellings.new(name: Str) -> Spellings {
  key = names.key(name)
  Spellings { written: unicode.trim(name), folded: text_search.fold(key), key }
}

// Returns none if it doesn't match at all.
fn distance(name: Spellings, wanted: Spellings) -> Int? {
  if not name.folded.contains(wanted.folded) { return none }
  if not name.folded.starts_with(wanted.folded) { return 4 }
  if name.folded != wanted.folded { return 3 }
  if name.key != wanted.key { return 2 }
  if text_search.equals_no_case(name.written, wanted.written) { 0 } else { 1 }
}

pub table Presence | words: Str {
  checked_in       | "checked in"
  invited          | "invited"
}

// Whoever is `already` there is offered too, or their name would pick somebody else. `on.pick` is
// given the id of anyone who isn't.
pub view PersonFinder(label: Str, already: Map<Text, Presence>, on.pick: Text) {
  var typed = ""
  live everyone = Server.newcomers.list()
  live choices =
    (@everyone else []).map(person => combobox.Option { value: person.id, label: person.name })

  <combobox.Combobox
    aria-label={label}
    placeholder="{label}…"
    data-never-store=""
    mode={if names.key(@typed).is_empty() { :suggest } else { :auto_highlight }}
    text={@typed}
    options={best_matches(@choices, @typed)}
    on.input={@typed = value}
    on.pick={
      @typed = ""
      if already.get(value.value) is some(presence) {
        toasts.show("{value.label} is already {presence.words}.")
      } else {
        await on.pick(value.value)
      }
    }
  >
    view row(option) {
      {option.label}
      if already.get(option.value) is some(presence) {
        " " <span class="badge">"Already {presence.words}"</span>
      }
    }
  </combobox.Combobox>
}
