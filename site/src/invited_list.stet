// Who has been invited to a night, and what they said.
import calls
import locale
import widgets/dialog
import ../../src/guests { Guest }
import ../../src/invitations { Invited }
import ../../src/nights { NightCard }
import ../../src/rows { Reply }
import ../../src/telling { GuestToTell }
import ./guests_to_tell { ChangeSummary, TellButtons }
import ./person_parts { PersonSummary }
import ./stops { StoppableButton }

table reply_label(reply: Reply) -> Str {
  :awaited     => "No reply"
  :coming      => "Coming"
  :cannot_come => "Can't come"
}

pub fn their_reply(invited: Invited) -> Text {
  label = reply_label(invited.said)
  if invited.said == invited.reply { label } else { "{label} (out of date)" }
}

// `on.write` is given the id of the person to write an invitation to.
pub view InvitedList(
  night: NightCard,
  guests: [Guest],
  to_tell: [GuestToTell],
  on.write: Text,
  on.write_of_change: GuestToTell,
) {
  live replies = guests.filter_map(guest => guest.invited?.reply)
  live to_tell_by_id = Map.of(to_tell, it => (it.change.newcomer_id, it))

  if @replies.is_empty() {
    <p class="empty">"Nobody has been invited."</p>
    return
  }

  <p class="muted" id="replies">
    {Reply.all
      .map(reply => "{reply_label(reply)}: {@replies.count(it => it == reply)}")
      .join(" · ")}
  </p>
  <ul class="people" id="invited">
    for guest in guests key guest.person.id {
      invited = guest.invited else continue
      <InvitedRow
        night={night}
        guest={guest}
        invited={invited}
        to_tell={@to_tell_by_id.get(guest.person.id)}
        on.write={on.write(guest.person.id)}
        on.write_of_change={on.write_of_change(value)}
      />
    }
  </ul>
}

view InvitedRow(
  night: NightCard,
  guest: Guest,
  invited: Invited,
  to_tell: GuestToTell?,
  on.write,
  on.write_of_change: GuestToTell,
) {
  live name = guest.person.name
  live decision = calls.deciding_on(invited)
  live row = stops.guest_row(to_tell: to_tell, undoable: guest.undoable, invited: invited)

  action take_back() {
    skip if running

    detail = "Afterward, only {invited.by_name} can invite {@name} to this night."
    if await dialog.confirm("Take back this invitation?", detail, accept: "Take it back") {
      await Server.invitations.take_back(@decision.seen)
    }
  }

  <li>
    <PersonSummary person={guest.person} planned={night.plan.planned}>
      <div class="row byline">
        <span class="muted">
          "Invited by {invited.by_name} on {locale.moment_date(invited.at, :month_and_day)}"
        </span>
        if invited.told is some(told) {
          <div class="row">
            <span class="muted">
              "Told by {told.by_name} on {locale.moment_date(told.at, :month_and_day)} "
              "at {locale.moment_time(told.at)}"
            </span>
            if guest.undoable is some(undoable) {
              <StoppableButton
                class="link"
                aria-label="Undo Told: {@name}"
                on.press={await @row.undo(undoable)}
              >
                "Undo"
              </StoppableButton>
            }
          </div>
        }
        if invited.said != invited.reply { <span class="badge">{their_reply(invited)}</span> }
        if not guest.person.may_contact {
          <span class="badge danger">"Asked not to be contacted"</span>
        } else if to_tell is not none {
          <span class="badge warning">"Needs telling"</span>
        } else if guest.is_my_guest and night.takes_invitations {
          <button class="link" aria-label="Write to {@name}" on.click={on.write()}>"Write"</button>
        }
        if guest.may_take_back {
          <button class="link" aria-label="Take back: {@name}" on.click={take_back()}>
            "Take back"
          </button>
        }
      </div>
      if to_tell is some(due) {
        <ChangeSummary change={due.change}/>
        if due.may_tell {
          <TellButtons
            name={@name}
            on.write={on.write_of_change(due)}
            on.tell={_ = await @row.tell(due)}
          />
        }
      }
    </PersonSummary>
    <ReplyButtons
      name={@name}
      chosen={invited.reply}
      on.reply={await @row.log_reply(invited, value)}
    />
  </li>
}

pub view ReplyButtons(name: Str, chosen: Reply, on.reply: Reply) {
  <div class="segmented" role="group" aria-label="{name}'s reply">
    for reply in Reply.all {
      <StoppableButton
        aria-label="{name}: {reply_label(reply)}"
        aria-pressed={reply == chosen}
        on.press={await on.reply(reply)}
      >
        {reply_label(reply)}
      </StoppableButton>
    }
  </div>
}
