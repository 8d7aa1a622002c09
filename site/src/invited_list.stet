// Who has been invited to a night, and what they said.
import calls { Seen }
import locale
import widgets/dialog
import ../../src/guests { Guest }
import ../../src/invitations { Invited }
import ../../src/nights { NightCard }
import ../../src/rows { Reply }
import ../../src/telling { Notice, Telling }
import ./guests_to_tell { ChangeSummary, TellButtons }
import ./person_parts { PersonSummary }
import ./stops { StoppableButton }

table reply_label(reply: Reply) -> Str {
  :awaited     => "No reply"
  :coming      => "Coming"
  :cannot_come => "Can't come"
}

pub fn their_reply(invited: Invited) -> Text {
  label = reply_label(invited.said)
  if invited.said == invited.reply { label } else { "{label} (out of date)" }
}

// `on.write` is given the id of the person to write an invitation to.
pub view InvitedList(
  night: NightCard,
  guests: [Guest],
  notices: [Notice],
  on.write: Text,
  on.write_of_change: Notice,
) {
  live replies = guests.filter_map(guest => guest.invited?.reply)
  live notice_for = Map.of(notices, it => (it.change.newcomer_id, it))

  if @replies.is_empty() {
    <p class="empty">"Nobody has been invited."</p>
    return
  }

  <p class="muted" id="replies">
    {Reply.all
      .map(reply => "{reply_label(reply)}: {@replies.count(it => it == reply)}")
      .join(" · ")}
  </p>
  <ul class="people" id="invited">
    for guest in guests key guest.person.id {
      invited = guest.invited else continue
      <InvitedRow
        night={night}
        guest={guest}
        invited={invited}
        notice={@notice_for.get(guest.person.id)}
        on.write={on.write(guest.person.id)}
        on.write_of_change={on.write_of_change(value)}
      />
    }
  </ul>
}

view InvitedRow(
  night: NightCard,
  guest: Guest,
  invited: Invited,
  notice: Notice?,
  on.write,
  on.write_of_change: Notice,
) {
  live name = guest.person.name
  live decision = calls.deciding_on(invited)

  // Someone else's Told may take the place of the one that they mean to undo.
  live latest_told = stops.watching(guest.undoable)
  var own_changes = 0

  fn tell(due: Notice) {
    _ = await stops.log_told(due)
    @latest_told.start_afresh()
    @own_changes += 1
  }

  fn undo(telling: Telling) {
    // allow(unchecked-edit): `stop_or` checks it
    await @latest_told.stop_or(() => await stops.undo_told(Seen.of(telling)))
    @latest_told.start_afresh()
    @own_changes += 1
  }

  action take_back() {
    skip if running

    detail = "Afterward, only {invited.by_name} can invite {@name} to this night."
    if await dialog.confirm("Take back this invitation?", detail, accept: "Take it back") {
      await Server.invitations.take_back(@decision.seen)
    }
  }

  <li>
    <PersonSummary person={guest.person} planned={night.plan.planned}>
      <div class="row byline">
        <span class="muted">
          "Invited by {invited.by_name} on {locale.moment_date(invited.at, :month_and_day)}"
        </span>
        if invited.told is some(told) {
          <div class="row">
            <span class="muted">
              "Told by {told.by_name} on {locale.moment_date(told.at, :month_and_day)} "
              "at {locale.moment_time(told.at)}"
            </span>
            if guest.undoable is some(telling) {
              <StoppableButton
                class="link"
                aria-label="Undo Told: {@name}"
                on.press={await undo(telling)}
              >
                "Undo"
              </StoppableButton>
            }
          </div>
        }
        if invited.said != invited.reply { <span class="badge">{their_reply(invited)}</span> }
        if not guest.person.may_contact {
          <span class="badge danger">"Asked not to be contacted"</span>
        } else if notice is not none {
          <span class="badge warning">"Needs telling"</span>
        } else if guest.is_my_guest and night.takes_invitations {
          <button class="link" aria-label="Write to {@name}" on.click={on.write()}>"Write"</button>
        }
        if guest.may_take_back {
          <button class="link" aria-label="Take back: {@name}" on.click={take_back()}>
            "Take back"
          </button>
        }
      </div>
      if notice is some(due) {
        <ChangeSummary change={due.change}/>
        if due.may_tell {
          <TellButtons notice={due} on.write={on.write_of_change(due)} on.tell={await tell(due)}/>
        }
      }
    </PersonSummary>
    <ReplyButtons key={@own_changes} name={@name} invited={invited}/>
  </li>
}

pub view ReplyButtons(name: Str, invited: Invited) {
  live start = stops.watching(some(invited.heard_start))

  fn save(reply: Reply) {
    Invited { night_id, newcomer_id, heard_start, .. } = invited

    // allow(unchecked-edit): `stop_or` checks it
    await Server.invitations.set_reply(night_id, newcomer_id, reply, Seen.of(heard_start))
  }

  <div class="segmented" role="group" aria-label="{name}'s reply">
    for reply in Reply.all {
      <StoppableButton
        aria-label="{name}: {reply_label(reply)}"
        aria-pressed={reply == invited.reply}
        on.press={await @start.stop_or(() => await save(reply))}
      >
        {reply_label(reply)}
      </StoppableButton>
    }
  </div>
}
