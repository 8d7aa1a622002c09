import test_tabs { css }
import server/scenarios { TestClient }
import ../share/situation { News }
import ./attendance
import ./helpers/accounts { organizer }
import ./helpers/actions {
  came, change_details, hold_night, post_night, record_newcomer, report_seen,
}
import ./helpers/times { days_ago, evening }
import ./main { play }
import ./newcomers
import ./rows { Outcome }

fn met_dates(client: TestClient, id: Str) -> List<Moment?> {
  client.send(Server.newcomers.one(id)).wishes.map(wish => wish.met_at)
}

test "a wish is met only by attending a night on which it was seen" with scenarios, test_tabs {
  play(() => {
    boss = organizer()
    ida = record_newcomer(boss, "Ida", ["saturn", "mars", "moon", "comet", "meteor"])
    kai = record_newcomer(boss, "Kai", ["mars"])

    // Saturn was only planned, she missed Mars, and the comet's night has no report.
    _ = hold_night(boss, days_ago(9), ["saturn", "moon"], seen: ["moon", "meteor"], guests: [ida])
    _ = hold_night(boss, days_ago(5), ["mars"], seen: ["mars"], guests: [kai])
    came(boss, post_night(boss, days_ago(2), ["comet"]), ida)

    tab = boss.open_tab("/newcomers/{ida}")
    expect tab.texts(css(".target-card")) == [
      "Saturn's rings Still waiting",
      "Mars Still waiting",
      "Lunar craters Seen Feb 20, 2027",
      "A comet Still waiting",
      "A shooting star Seen Feb 20, 2027",
    ]
    expect tab.is_visible("Came on 1 cloudy night")

    tab.click("Newcomers")
    expect tab.texts(css("td .pill.seen")).sorted()
      == ["A shooting star (seen)", "Lunar craters (seen)", "Mars (seen)"]
    expect tab.texts(css(".met")).sorted() == ["1 of 1", "2 of 5"]
  })
}

test "a wish follows corrections to the report, the attendance and the wishes" with scenarios {
  play(() => {
    boss = organizer()
    ida = record_newcomer(boss, "Ida", ["saturn"])
    later = hold_night(boss, days_ago(2), ["saturn"], seen: ["saturn", "mars"], guests: [ida])
    earlier = hold_night(boss, days_ago(9), ["saturn"], seen: ["saturn"], guests: [ida])
    expect met_dates(boss, ida) == [some(days_ago(9))]
    report_seen(boss, earlier, [])
    expect met_dates(boss, ida) == [some(days_ago(2))]
    change_details(boss, ida, it => it.wishes.push("mars"))
    expect met_dates(boss, ida) == [some(days_ago(2)), some(days_ago(2))]
    boss.send(Server.attendance.set(later, ida, false))
    expect met_dates(boss, ida) == [none, none]
  })
}

fn is_cloudy(outcome: Outcome, unmet: [Text]) -> Bool {
  night = Night {
    starts: evening(1),
    place: "Pier",
    note: "",
    planned: ["saturn", "moon"],
    outcome,
    first_news: News { starts: evening(1), place: "Pier", is_on: true },
  }

  was_cloudy(night, unmet)
}

test "a night was cloudy if it showed nothing, or hid something that they're waiting for" {
  expect is_cloudy(:reported([]), unmet: ["comet"])
  expect is_cloudy(:reported(["moon"]), unmet: ["comet", "saturn"])
  expect not is_cloudy(:reported(["moon"]), unmet: ["comet"])
  expect not is_cloudy(:pending, unmet: ["saturn"])
  expect not is_cloudy(:called_off, unmet: ["saturn"])
}

test "a night that hid a wish stops counting as cloudy once that wish is met" with scenarios {
  play(() => {
    boss = organizer()
    ida = record_newcomer(boss, "Ida", ["saturn", "comet"])
    _ = hold_night(boss, days_ago(9), ["saturn", "moon"], seen: ["moon"], guests: [ida])
    _ = hold_night(boss, days_ago(7), ["saturn"], seen: [], guests: [ida])
    expect boss.send(Server.newcomers.one(ida)).cloudy_nights == 2

    // The night that showed nothing at all still counts.
    _ = hold_night(boss, days_ago(2), ["saturn"], seen: ["saturn"], guests: [ida])
    expect boss.send(Server.newcomers.one(ida)).cloudy_nights == 1
  })
}
