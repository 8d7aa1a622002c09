import test_tabs { css }
import server/scenarios
import ./helpers/accounts { greeter, organizer }
import ./helpers/actions {
  hold_night, log_invitation, log_reply, post_night, record_newcomer, report_seen,
}
import ./helpers/times { an_hour_ago, days_ago, evening }
import ./main { play }

test "a newcomer's page lists their own nights, latest first" with scenarios, test_tabs {
  play(() => {
    (boss, ann) = (organizer(), greeter("Ann"))
    (ida, kai) = (record_newcomer(ann, "Ida", ["saturn"]), record_newcomer(ann, "Kai", ["mars"]))
    tab = ann.open_tab("/newcomers/{ida}")
    expect tab.is_visible("They haven't come to a night, or been invited to one.")

    friday = post_night(boss, evening(5), ["saturn"])
    log_invitation(ann, friday, ida)
    log_reply(ann, friday, ida, :coming)
    _ = hold_night(boss, days_ago(9), ["saturn"], seen: [], guests: [ida])
    _ = hold_night(boss, days_ago(5), ["mars"], seen: ["mars"], guests: [kai])
    just_begun = post_night(boss, an_hour_ago, ["moon"])
    log_invitation(boss, just_begun, ida)
    report_seen(boss, just_begun, ["moon"])

    tab.reload()
    expect tab.texts(css("#history .leaf b")) == ["Mar 5", "Mar 1", "Feb 20"]
    expect tab.texts(css("#history .part"))
      == ["Invited by Ann · Coming", "Invited by Organizer · Didn't come", "Came"]
  })
}
