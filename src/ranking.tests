import test_tabs { css }
import server/scenarios
import ../share/sky
import ./guests
import ./helpers/accounts { organizer }
import ./helpers/actions { came, change_details, hold_night, post_night, record_newcomer }
import ./helpers/times { days_ago, evening, in_an_hour }
import ./main { play }
import ./people { Status, Wish }

test "a night ranks by unmet wishes on its plan, then by cloudy nights" with scenarios, test_tabs {
  play(() => {
    boss = organizer()
    _ = record_newcomer(boss, "Wants Saturn", ["saturn", "comet", "ring"])
    _ = record_newcomer(boss, "Wants neither", ["comet"])
    clouded = record_newcomer(boss, "Wants Saturn, had clouds", ["saturn"])
    _ = record_newcomer(boss, "Wants both", ["saturn", "mars"])
    half_done = record_newcomer(boss, "Wanted both, saw Mars", ["saturn", "mars"])
    done = record_newcomer(boss, "Wanted Mars, saw it", ["mars"])
    quiet = record_newcomer(boss, "Wants both, but no calls", ["saturn", "mars"])
    change_details(boss, quiet, it => it.may_contact = false)
    _ = hold_night(boss, days_ago(9), ["moon"], seen: [], guests: [clouded, done])
    _ = hold_night(boss, days_ago(2), ["mars"], seen: ["mars"], guests: [half_done, done])

    tab = boss.open_tab("/nights/{post_night(boss, evening(5), ["mars", "saturn"])}")
    expect tab.texts(css("#suggestions h3"))
      == ["Wants both", "Wants Saturn, had clouds", "Wants Saturn", "Wanted both, saw Mars"]
    expect tab.is_visible("To invite (4)")
    expect tab.texts(css("#suggestions .rank")) == ["1", "2", "3", "4"]
    expect tab.texts(css("#suggestions li:nth-child(2) .badge")) == ["Came on 1 cloudy night"]
    expect tab.count(css("#suggestions .badge")) == 1 and tab.count(css(".pill.hoped")) == 5
  })
}

test "someone who is already at the night isn't suggested for it" with scenarios {
  play(() => {
    boss = organizer()
    night = post_night(boss, in_an_hour, ["saturn"])
    came(boss, night, record_newcomer(boss, "Ida", ["saturn"]))
    _ = record_newcomer(boss, "Kai", ["saturn"])
    expect boss.send(Server.guests.to_invite(night)).map(it => it.name) == ["Kai"]
  })
}

fn wish_for(id: Str, met_at: Moment?) -> Wish {
  Wish { target: sky.classic(id) else panic("that isn't a classic"), met_at }
}

// Someone who is waiting for Saturn, and was recorded on that day of March.
fn saturn_fan(name: Str, day: Int, cloudy_nights: Size = 0, saw_mars: Bool = false) -> Person {
  Person {
    id: name,
    name,
    email: none,
    phone: none,
    note: "",
    may_contact: true,
    recorded_at: evening(day),
    wishes: [
      wish_for("saturn", none),
      wish_for("mars", if saw_mars { evening(day) } else { none }),
    ],
    cloudy_nights,
    status: Status { standing: :unasked, by_name: "Ann", at: evening(day) },
    stage: if saw_mars { :ready } else { :hoping },
  }
}

test "ties go to whoever has seen no wish, had more clouds, or has waited longest" {
  in_order = [
    saturn_fan("two clouds", 9, cloudy_nights: 2),
    saturn_fan("one cloud", 8, cloudy_nights: 1),
    saturn_fan("three clouds, saw Mars", 7, cloudy_nights: 3, saw_mars: true),
    saturn_fan("earlier", 5),
    saturn_fan("later", 6),
    saturn_fan("saw Mars", 1, saw_mars: true),
  ]
  expect rank(in_order.reversed(), ["saturn"]).map(it => it.name) == in_order.map(it => it.name)
  expect rank(in_order, ["moon"]).is_empty() and rank([], ["saturn"]).is_empty()
}
