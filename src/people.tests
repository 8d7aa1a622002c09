import test_tabs { css }
import unicode
import server/scenarios
import ./main { play }
import ./nights { evening }
import ./telling { friday_party, invite_new }

table Padding | text: Str {
  no_space    | ""
  space       | " "
  two_spaces  | "  "
  tab         | "\t"
  no_break    | "\u{a0}"
  wide        | "\u{3000}"
}

test "spaces around a name don't affect its place in any list" (paddings: [(Padding, Padding); 4])
    with scenarios, test_tabs {
  set_time_limit(2m)
  recorded: List<Text> = ["Zed Lee", "Abe Lee Jr", "Lee", "Abe Lee"]
  by_name: List<Text> = ["Abe Lee", "Abe Lee Jr", "Lee", "Zed Lee"]
  play(() => {
    party = friday_party()
    for i, (before, after) in paddings {
      _ = invite_new(party.ann, party.night, "{before.text}{recorded[i]}{after.text}", :awaited)
    }

    party.move_to(evening(1) - 10h)
    (tab, night) = (party.ann.open_tab("/"), "/nights/{party.night}")
    for (address, selector, expected) in [
      (Text("/"), "#to-tell h3", by_name),
      ("{night}?tab=check_in", "#check-in h3", by_name),
      ("/newcomers?sort=name", ".row-link", by_name),
      ("{night}?tab=invited", "#invited h3", recorded),
    ] {
      tab.visit(address)
      shown = tab.texts(css(selector)).map(it => Text(unicode.trim(it)))
      expect (address, shown.filter(it => it.contains("Lee"))) == (address, expected)
    }

    tab.visit(night)
    tab.type("Check someone in", "Lee")
    expect tab.texts(css("[role=option]")).map(it => Text(unicode.trim(it)))
      == ["Lee", "Zed Lee", "Abe Lee Jr", "Abe Lee"]
  })
}
