// The order of names in lists.
import test_tabs { css }
import unicode
import server/scenarios
import ./helpers/actions { to_tell }
import ./helpers/party { friday_party, invite_new }
import ./helpers/times { in_an_hour, saturday }
import ./main { play }

test "spaces around a name don't affect its place in any list" with scenarios, test_tabs {
  (spaces, leading) = (each(" ", "  ", "\t", "\u{a0}", "\u{3000}"), each(0, 1))
  recorded: List<Text> = ["Zed Lee", "Abe Lee Jr", "Lee", "Abe Lee"]
  by_name: List<Text> = ["Abe Lee", "Abe Lee Jr", "Lee", "Zed Lee"]
  play(() => {
    party = friday_party()
    for i, name in recorded {
      padded = if i % 2 == leading { "{spaces}{name}" } else { "{name}{spaces}" }
      _ = invite_new(party.ann, party.night, padded, :awaited)
    }

    party.move_to(in_an_hour)
    (tab, night) = (party.ann.open_tab("/"), "/nights/{party.night}")
    for (address, selector, expected) in [
      (Text("/"), "#to-tell h3", by_name),
      ("{night}?tab=check_in", "#check-in h3", by_name),
      ("/newcomers?sort=name", ".row-link", by_name),
      ("{night}?tab=invited", "#invited h3", recorded),
    ] {
      tab.visit(address)
      shown = tab.texts(css(selector)).map(it => Text(unicode.trim(it)))
      expect (address, shown.filter(it => it.contains("Lee"))) == (address, expected)
    }

    tab.visit(night)
    tab.type("Check someone in", "Lee")
    expect tab.texts(css("[role=option]")).map(it => Text(unicode.trim(it)))
      == ["Lee", "Zed Lee", "Abe Lee Jr", "Abe Lee"]
  })
}

test "a space before a guest's name doesn't bring them forward" with scenarios {
  play(() => {
    party = friday_party()
    _ = invite_new(party.ann, party.night, " Zed ", :awaited)
    party.move_to(saturday)
    expect to_tell(party.ann) == ["Rosa", "Ida", "Sam", " Zed "]
  })
}
