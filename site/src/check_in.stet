// Checking people in at a night.
import icons { Icon }
import ../../share/names
import ../../src/attendance
import ../../src/guests { Guest }
import ../../src/nights { NightCard }
import ./invited_list { their_reply }
import ./person_finder { PersonFinder, Presence }
import ./person_parts { PersonSummary }

pub view CheckIn(night: NightCard, guests: [Guest]) {
  live rows = guests.sorted_by(guest => names.sort_key(guest.person.name))

  if night.phase is :called_off {
    <p class="empty">"This night was called off."</p>
    return
  }

  if not night.is_open_for_check_in {
    <p class="empty">"Check-in opens two hours before the night starts."</p>
    return
  }

  <div class="row finder">
    <PersonFinder
      label="Check someone in"
      already={Map.of(guests.filter(it => it.did_come), it => (it.person.id, Presence.checked_in))}
      on.pick={Server.attendance.set(night.id, value, true)}
    />
    <a class="button" href="/record?night={night.id}"><Icon name={icons.plus}/>"Someone new"</a>
  </div>
  if guests.is_empty() { <p class="empty">"Nobody has been checked in."</p> }
  <ul class="people" id="check-in">
    for guest in @rows key guest.person.id { <CheckInRow night={night} guest={guest}/> }
  </ul>
}

view CheckInRow(night: NightCard, guest: Guest) {
  live saving = Server.attendance.set.pending.last_where(call => {
    call.args.night_id == night.id and call.args.newcomer_id == guest.person.id
  })

  <li>
    <PersonSummary person={guest.person} planned={night.plan.planned}/>
    if guest.invited is some(invited) and not guest.did_come {
      <span class="badge">{their_reply(invited)}</span>
    }
    <label class="came">
      <input
        type="checkbox"
        aria-label="{guest.person.name} came"
        checked={@saving?.args.did_come else guest.did_come}
        on.change={Server.attendance.set(night.id, guest.person.id, checked)}
      />
      "Came"
    </label>
  </li>
}
