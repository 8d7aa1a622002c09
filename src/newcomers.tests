import test_tabs { BrowserTab, css }
import server/scenarios { TestClient }
import ./guests
import ./helpers/accounts { greeter, organizer }
import ./helpers/actions {
  came, change_details, hold_night, log_invitation, log_reply, post_night, record_newcomer,
  report_seen,
}
import ./helpers/races { race }
import ./helpers/times { an_hour_ago, days_ago, evening }
import ./main { play }

test "a greeter records a newcomer, and another edits them" with scenarios, test_tabs {
  play(() => {
    tab = greeter("ann").open_tab("/newcomers")
    expect tab.is_visible("Nobody has been recorded yet.")
    tab.click("Record a newcomer")
    tab.type("Name", "Ida Okafor")
    tab.type("Email", "ida@example.com")
    tab.type("Phone", "555 0101")
    tab.click("Save newcomer")
    expect tab.is_visible("Choose from one to five wishes.") and tab.value("Name") == "Ida Okafor"
    tab.click("Saturn's rings")
    tab.click("A comet")
    tab.click("Save newcomer")
    expect tab.texts(css(".target-card h3")) == ["Saturn's rings", "A comet"]
    expect tab.attribute("ida@example.com", "href") == "mailto:ida@example.com"
    expect tab.attribute("555 0101", "href") == "tel:5550101"

    other = greeter("bo").open_tab(tab.address())
    other.click("Edit")
    other.click("A comet")
    other.click("They're happy to hear from us")
    other.click("Save changes")
    expect other.texts(css(".target-card h3")) == ["Saturn's rings"]
    expect other.texts(css(".contact")) == ["Asked not to be contacted"]
  })
}

test "the table has the newest first, and searches names and wishes" with scenarios, test_tabs {
  play(() => {
    ann = greeter("ann")
    _ = record_newcomer(ann, "Ida", ["saturn", "moon"])
    scenarios.wait(1m)
    _ = record_newcomer(ann, "Kai", ["mars"])
    scenarios.wait(1m)
    _ = record_newcomer(ann, "Jo", ["saturn"])
    tab = ann.open_tab("/newcomers")
    expect tab.texts(css(".row-link")) == ["Jo", "Kai", "Ida"]
    tab.type("Search", "rings")
    scenarios.wait(1s)
    expect tab.texts(css(".row-link")) == ["Jo", "Ida"]
    expect tab.texts(css("td .pill")) == ["Saturn's rings", "Saturn's rings", "Lunar craters"]
  })
}

test "nobody is on the list twice, or has wishes that can't be met" with scenarios {
  play(() => {
    ann = greeter("ann")
    _ = record_newcomer(ann, "Ida Okafor", ["saturn", "moon", "mars", "venus", "ring"])
    expect record_newcomer(ann, "ida okafor ", ["mars"]) fails e
      and e.message.starts_with("Ida Okafor is already on the list.")
    kai = record_newcomer(ann, "Kai", ["mars"])
    expect change_details(ann, kai, it => it.name = "IDA OKAFOR") fails e and e.field == "name"

    six: List<Text> = ["saturn", "moon", "mars", "venus", "ring", "comet"]
    expect record_newcomer(ann, "Jo", six) fails e and e.message.contains("one to five")
    expect record_newcomer(ann, "Jo", ["vulcan"]) fails e and e.message.contains("sky list")
    expect change_details(ann, kai, it => it.wishes = ["vulcan"]) fails e
      and e.message.contains("sky list")
  })
}

test "two greeters race to record one person, and she's listed once" with scenarios {
  play(() => {
    greeters = [greeter("Ann"), greeter("Bo")]
    names: List<Name> = ["Ida Okafor", "ida okafor"]
    attempts = names.map(name => Server.newcomers.record(Details { name, wishes: ["saturn"] }))
    replies = race([greeters[0].new_call(attempts[0]), greeters[1].new_call(attempts[1])])
    winner = replies.find_where(reply => reply.status() == 200) else panic("one succeeded")
    expect replies[1 - winner].contains("is already on the list")
    expect greeters[0].send(Server.newcomers.list()).map(it => it.name) == [names[winner]]
  })
}

test "an old form can't undo someone's request not to be contacted" with scenarios {
  play(() => {
    (ann, bo) = (greeter("ann"), greeter("bo"))
    ida = record_newcomer(ann, "Ida", ["saturn"])
    shown = ann.send(Server.newcomers.details(ida))
    change_details(bo, ida, it => it.may_contact = false)
    late = Server.newcomers.change(ida, Edit.of(shown, Details { ..shown, note: "Has a scope" }))
    expect ann.send(late) fails e and e.code == "changed_elsewhere"
    expect not ann.send(Server.newcomers.one(ida)).may_contact
  })
}

test "an organizer removes a newcomer, along with their nights" with scenarios, test_tabs {
  play(() => {
    (boss, ann) = (organizer(), greeter("ann"))
    (ida, kai) = (record_newcomer(ann, "Ida", ["saturn"]), record_newcomer(ann, "Kai", ["mars"]))
    (past, next) = (
      hold_night(boss, days_ago(1), ["mars"], seen: [], guests: [ida, kai]),
      post_night(boss, evening(5), ["saturn"]),
    )
    log_invitation(ann, next, ida)
    log_reply(ann, next, ida, :coming)
    expect not ann.open_tab("/newcomers/{ida}").is_visible("Remove")
    removing = Server.newcomers.remove(ida, Seen.of(Text("Ida")))
    expect ann.send(removing) fails e and e.message == "Only an organizer can remove a newcomer."

    tab = boss.open_tab("/newcomers/{ida}")
    tab.click("Remove")
    tab.click("Remove for good")
    expect tab.address() == "/newcomers" and tab.texts(css(".row-link")) == ["Kai"]
    expect ann.send(Server.guests.list(past)).size == 1
      and ann.send(Server.guests.list(next)).is_empty()
    expect log_invitation(ann, next, ida) fails e and e.message.contains("may have removed them")
  })
}

test "someone who declines contact as they're recorded is neither ranked nor invited"
    with scenarios, test_tabs {
  play(() => {
    (ann, night) = (greeter("ann"), post_night(organizer(), evening(5), ["saturn"]))
    tab = ann.open_tab("/record")
    tab.type("Name", "Ida")
    tab.click("Saturn's rings")
    tab.click("They're happy to hear from us")
    tab.click("Save newcomer")
    expect tab.texts(css(".contact")) == ["Asked not to be contacted"]

    ida = ann.send(Server.newcomers.list())[0].id
    expect ann.send(Server.guests.to_invite(night)).is_empty()
    expect log_invitation(ann, night, ida) fails e and e.message.contains("not to be contacted")
  })
}

test "a name that looks the same as someone's is theirs, whichever device typed it" with scenarios {
  play(() => {
    ann = greeter("ann")
    _ = record_newcomer(ann, "Ida O'Brien", ["saturn"])
    retyped: List<Name> = [
      "Ida O’Brien",
      "Ida  O'Brien",
      "Ida\u{a0}O'Brien",
      "\u{202a}Ida O'Brien\u{202c}",
    ]
    for name in retyped {
      expect record_newcomer(ann, name, ["mars"]) fails e
        and e.message.starts_with("Ida O'Brien is already on the list.")
    }
  })
}

fn wishes_of(client: TestClient, id: Str) -> List<Text> {
  client.send(Server.newcomers.details(id)).wishes
}

test "a greeter can't swap a met wish for a new one, and can add to it" with scenarios {
  play(() => {
    (olga, ann) = (organizer(), greeter("Ann"))
    maya = record_newcomer(ann, "Maya", ["saturn"])
    _ = hold_night(olga, days_ago(1), ["saturn"], seen: ["saturn"], guests: [maya])
    saved = ann.send(Server.newcomers.details(maya))
    expect change_details(
      ann,
      maya,
      it => (it.wishes, it.phone) = (["jupiter"], "555 0199"),
    ) fails e
      and e.message
        == "They've seen Saturn's rings. Only an organizer can remove a wish that was met."
    expect ann.send(Server.newcomers.details(maya)) == saved

    change_details(ann, maya, it => it.wishes = ["saturn", "jupiter"])
    expect wishes_of(ann, maya) == ["saturn", "jupiter"]
    expect ann.send(Server.newcomers.one(maya)).stage is :ready
  })
}

// Someone else's change comes just before the save. If the page is behind, it hasn't heard of that.
fn save_around(tab: BrowserTab, is_page_behind: Bool, make_change: fn()) {
  if is_page_behind {
    tab.set_network(:late_request(2s))
    tab.click("Save changes")
  }

  make_change()
  tab.set_network(:ok)
  scenarios.wait(10s)
  if not is_page_behind { tab.click("Save changes") }
}

test "a wish that's met while the form is open can't be unticked either" with scenarios, test_tabs {
  is_page_behind = each(false, true)
  play(() => {
    (olga, ann) = (organizer(), greeter("Ann"))
    leo = record_newcomer(ann, "Leo", ["mars", "moon"])
    tonight = post_night(olga, an_hour_ago, ["mars"])
    came(ann, tonight, leo)
    tab = ann.open_tab("/newcomers/{leo}/edit")
    tab.click("Mars")
    save_around(tab, is_page_behind, () => report_seen(olga, tonight, ["mars"]))
    expect tab.is_visible("They've seen Mars. Only an organizer can remove a wish that was met.")
    expect wishes_of(ann, leo) == ["mars", "moon"]
    expect ann.send(Server.newcomers.one(leo)).stage is :ready

    tab.click("Mars")
    tab.click("Save changes")
    expect tab.address() == "/newcomers/{leo}"
  })
}

test "the form marks met wishes, and an organizer removes one after confirming"
    with scenarios, test_tabs {
  play(() => {
    olga = organizer()
    maya = record_newcomer(olga, "Maya", ["saturn", "jupiter", "comet"])
    _ = hold_night(olga, days_ago(1), ["saturn"], seen: ["saturn", "mars"], guests: [maya])
    tab = olga.open_tab("/newcomers/{maya}/edit")
    expect tab.texts(css(".tile")).filter(it => it.ends_with("Seen")) == ["Saturn's rings Seen"]

    // Nobody is asked about an unmet wish.
    tab.click("A comet")
    tab.click("Save changes")
    tab.click("Edit")
    tab.click("Saturn's rings")
    tab.click("Save changes")
    expect tab.is_visible("Remove Saturn's rings from Maya's wishes?")
    tab.press("escape")
    expect wishes_of(olga, maya) == ["saturn", "jupiter"] and not tab.is_checked("Saturn's rings")

    tab.click("Save changes")
    tab.click("Remove and save")
    expect tab.texts(css(".target-card h3, #joining .badge")) == ["Jupiter's moons", "Still hoping"]
  })
}

test "an organizer is asked about a wish that was met while the form was open"
    with scenarios, test_tabs {
  is_page_behind = each(false, true)
  play(() => {
    olga = organizer()
    leo = record_newcomer(olga, "Leo", ["mars", "moon"])
    night = hold_night(olga, days_ago(1), ["mars"], seen: [], guests: [leo])
    tab = olga.open_tab("/newcomers/{leo}/edit")
    tab.click("Mars")
    save_around(tab, is_page_behind, () => report_seen(olga, night, ["mars"]))
    expect wishes_of(olga, leo) == ["mars", "moon"]
    if is_page_behind {
      expect tab.is_visible(
        "They've seen Mars. Save again, to confirm removing a wish that was met."
      )
      tab.click("Save changes")
    }

    tab.click("Remove and save")
    expect wishes_of(olga, leo) == ["moon"]
  })
}

test "the edit form shows a refusal at its field, and doesn't undo someone else's change"
    with scenarios, test_tabs {
  play(() => {
    ann = greeter("Ann")
    (ida, _) = (record_newcomer(ann, "Ida", ["mars"]), record_newcomer(ann, "Kai", ["mars"]))
    tab = ann.open_tab("/newcomers/{ida}/edit")
    tab.type("Name", "Kai")
    tab.click("Save changes")
    expect tab.has_text(css(".field-error"), "Kai is already on the list.")

    tab.type("Name", "Ida B")
    save_around(tab, true, () => change_details(ann, ida, it => it.may_contact = false))
    tab.click("Save changes")
    saved = ann.send(Server.newcomers.details(ida))
    expect (saved.name, saved.may_contact) == ("Ida B", false)
  })
}

test "met wishes don't count toward the five, and a correction loses none"
    with scenarios, test_tabs {
  play(() => {
    (olga, ann) = (organizer(), greeter("Ann"))
    maya = record_newcomer(ann, "Maya", ["saturn"])
    night = hold_night(olga, days_ago(1), ["saturn"], seen: ["saturn"], guests: [maya])
    tab = ann.open_tab("/newcomers/{maya}/edit")
    expect tab.is_visible(
      "What do they long to see? Choose up to five, besides those marked as seen."
    )
    for name in ["Mars", "Neptune", "Pleiades", "Albireo", "A comet"] { tab.click(name) }
    tab.click("Save changes")
    six = wishes_of(ann, maya)
    expect six == ["saturn", "mars", "neptune", "pleiades", "albireo", "comet"]
    expect change_details(ann, maya, it => it.wishes.push("moon")) fails e
      and e.message == "Choose up to five wishes that haven't been met."

    report_seen(olga, night, [])
    tab.reload()
    expect tab.texts(css(".target-card small")) == List.filled(6, Text("Still waiting"))
    expect tab.texts(css("#joining .badge")) == ["Still hoping"]
    change_details(ann, maya, it => it.may_contact = false)
    expect not ann.send(Server.newcomers.one(maya)).may_contact
    expect change_details(ann, maya, it => it.wishes[5] = "moon") fails e
      and e.message.starts_with("Choose up to five")
    expect change_details(olga, maya, it => it.wishes = []) fails e
      and e.message == "Keep at least one wish."
    expect wishes_of(ann, maya) == six
  })
}

test "recording takes at most five wishes, even if the night meets some" with scenarios {
  play(() => {
    olga = organizer()
    night = hold_night(olga, days_ago(1), ["saturn"], seen: ["saturn"], guests: [])
    details = Details { name: "Jo", wishes: ["saturn", "moon", "mars", "venus", "ring", "comet"] }
    expect olga.send(Server.newcomers.record(details, night)) fails e
      and e.message == "Choose from one to five wishes."
  })
}
