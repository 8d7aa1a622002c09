// Who has been invited to a night, and what they said.
import calls
import locale
import widgets/dialog
import ../../src/guests { Guest }
import ../../src/invitations { Invited }
import ../../src/nights { NightCard }
import ../../src/rows { Reply }
import ./person_parts { PersonSummary }

table reply_label(reply: Reply) -> Str {
  :awaited     => "No reply"
  :coming      => "Coming"
  :cannot_come => "Can't come"
}

pub fn their_reply(invited: Invited) -> Text {
  label = reply_label(invited.said)
  if invited.said == invited.reply { label } else { "{label} (out of date)" }
}

// `on.write` is given the id of the person to write to.
pub view InvitedList(night: NightCard, guests: [Guest], on.write: Text) {
  live replies = guests.filter_map(guest => guest.invited?.reply)

  if @replies.is_empty() {
    <p class="empty">"Nobody has been invited."</p>
    return
  }

  <p class="muted" id="replies">
    {Reply.all
      .map(reply => "{reply_label(reply)}: {@replies.count(it => it == reply)}")
      .join(" · ")}
  </p>
  <ul class="people" id="invited">
    for guest in guests key guest.person.id {
      invited = guest.invited else continue
      <InvitedRow
        night={night}
        guest={guest}
        invited={invited}
        on.write={on.write(guest.person.id)}
      />
    }
  </ul>
}

view InvitedRow(night: NightCard, guest: Guest, invited: Invited, on.write) {
  live name = guest.person.name
  live decision = calls.deciding_on(invited)

  action take_back() {
    skip if running

    detail = "Afterward, only {invited.by_name} can invite {@name} to this night."
    if await dialog.confirm("Take back this invitation?", detail, accept: "Take it back") {
      await Server.invitations.take_back(@decision.seen)
    }
  }

  <li>
    <PersonSummary person={guest.person} planned={night.plan.planned}>
      <div class="row byline">
        <span class="muted">
          "Invited by {invited.by_name} on {locale.moment_date(invited.at, :month_and_day)}"
        </span>
        if invited.said != invited.reply { <span class="badge">{their_reply(invited)}</span> }
        if not guest.person.may_contact {
          <span class="badge danger">"Asked not to be contacted"</span>
        } else if guest.is_my_guest and night.takes_invitations {
          <button class="link" aria-label="Write to {@name}" on.click={on.write()}>"Write"</button>
        }
        if guest.may_take_back {
          <button class="link" aria-label="Take back: {@name}" on.click={take_back()}>
            "Take back"
          </button>
        }
      </div>
    </PersonSummary>
    <ReplyButtons name={@name} invited={invited}/>
  </li>
}

pub view ReplyButtons(name: Str, invited: Invited) {
  live decision = calls.deciding_on(invited.heard_start)

  <div class="segmented" role="group" aria-label="{name}'s reply">
    for reply in Reply.all {
      <button
        aria-label="{name}: {reply_label(reply)}"
        aria-pressed={reply == invited.reply}
        on.click={
          Invited { night_id, newcomer_id, .. } = invited
          await Server.invitations.set_reply(night_id, newcomer_id, reply, @decision.seen)
        }
      >
        {reply_label(reply)}
      </button>
    }
  </div>
}
