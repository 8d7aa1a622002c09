// A reply is about the start that its guest last heard, so a move puts it out of date.
import calls { Seen }
import test_tabs { css }
import server/scenarios { wait }
import ./helpers/actions { log_reply, tell, to_tell }
import ./helpers/dialogs { draft }
import ./helpers/party { friday_party, invite_new }
import ./helpers/times { friday, in_an_hour, saturday }
import ./invitations
import ./main { play }

test "after a move, replies wait until each guest is told, and then start afresh"
    with scenarios, test_tabs {
  play(() => {
    party = friday_party()
    party.move_to(saturday)
    tab = party.ann.open_tab("/")
    expect tab.texts(css("#to-tell h3")) == ["Rosa", "Ida", "Sam"]
    expect party.counts() == "No reply: 4 · Coming: 0 · Can't come: 0"
    expect tab.has_text(css("#turnout"), "0 coming") and tab.count(css("#unanswered")) == 0
    for id in [party.ida, party.sam] {
      expect log_reply(party.ann, party.night, id, :coming) fails e
        and e.message.ends_with("told that the night has moved.")
    }

    expect draft(party.ann, "Sam") == """
      Hi Sam,

      Our observing night at Miller's Field has moved from Friday, Mar 5 at 8:00 PM to Saturday, Mar 6 at 8:00 PM.

      Can you come?
      Ann
      """

    tab.click("Told: Sam")
    expect tab.texts(css("#unanswered h3")) == ["Sam"]
    expect party.ann.send(
      Server.invitations.take_back(Seen.of(party.invitation(party.sam)))
    ) fails e and e.message.starts_with("They've replied")
    tab.click("Sam: Coming")
    expect tab.has_text(css("#turnout"), "1 coming")
    _ = invite_new(party.bo, party.night, "Lev", :awaited)
    expect to_tell(party.bo) == ["Tess"]
  })
}

test "replies count again once a move is undone, except for whoever was told of it"
    with scenarios, test_tabs {
  play(() => {
    party = friday_party()
    party.move_to(saturday)
    tell(party.ann, "Rosa")
    log_reply(party.ann, party.night, party.rosa, :cannot_come)
    party.move_to(friday)
    expect to_tell(party.olga) == ["Rosa"]
    expect [party.tess, party.sam, party.rosa, party.ida].map(id => party.invitation(id).reply)
      == [:coming, :cannot_come, :awaited, :awaited]
    expect party.counts() == "No reply: 2 · Coming: 1 · Can't come: 1"
  })
}

test "a reply that's out of date is shown as that on every screen, and can't be changed"
    with scenarios, test_tabs {
  play(() => {
    party = friday_party()
    party.move_to(in_an_hour)
    tab = party.invited_list(party.bo)
    expect tab.texts(css("#invited .badge")).filter(it => it.contains("out of date"))
      == ["Coming (out of date)", "Can't come (out of date)", "Coming (out of date)"]
    expect tab.texts(css("#invited [aria-pressed=true]")) == List.filled(4, Text("No reply"))
    tab.click("Rosa: {each("No reply", "Coming", "Can't come")}")
    expect tab.is_visible(
      "No reply can be logged until they've been told that the night has moved."
    )

    tab.click("Check-in (0)")
    expect tab.texts(css("#check-in .badge"))
      == ["No reply", "Coming (out of date)", "Can't come (out of date)", "Coming (out of date)"]
    tab.visit("/newcomers/{party.rosa}")
    expect tab.texts(css("#history .part")) == ["Invited by Ann · Coming (out of date)"]
  })
}

test "a reply for Friday that comes late isn't counted for Saturday" with scenarios, test_tabs {
  play(() => {
    party = friday_party()
    tab = party.invited_list(party.bo)
    tab.set_network(:late_request(10s))
    tab.click("Ida: Coming")
    party.move_to(saturday)
    tell(party.ann, "Ida")
    wait(30s)
    expect tab.is_visible("They've been told of another start. Ask them again.")
    expect party.invitation(party.ida).said is :awaited
  })
}
