// A field that finds a newcomer by name.
import text_search
import widgets/combobox
import ../../src/newcomers

const most_matches = 20

fn best_matches(choices: [combobox.Option], typed: Str) -> List<combobox.Option> {
  var matches = choices.filter(it => text_search.contains(it.label, typed.trim()))
  matches.truncate(most_matches)
  matches
}

// `on.pick` is given their id.
pub view PersonFinder(label: Str, left_out: [Text], on.pick: Text) {
  var typed = ""
  live everyone = Server.newcomers.list()
  live choices = (@everyone else [])
    .filter(person => not left_out.has(person.id))
    .map(person => combobox.Option { value: person.id, label: person.name })

  <combobox.Combobox
    aria-label={label}
    placeholder="{label}…"
    data-never-store=""
    mode={:auto_highlight}
    text={@typed}
    options={best_matches(@choices, @typed)}
    on.input={@typed = value}
    on.pick={
      @typed = ""
      await on.pick(value.value)
    }
  >
    view row(option) { {option.label} }
  </combobox.Combobox>
}
