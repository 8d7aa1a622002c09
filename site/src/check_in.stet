// Checking people in at a night.
import icons { Icon }
import text_search
import widgets/combobox
import ../../src/attendance
import ../../src/guests { Guest }
import ../../src/newcomers
import ../../src/nights { NightCard }
import ./person_parts { PersonSummary }

pub view CheckIn(night: NightCard, guests: [Guest]) {
  live rows = guests.sorted_by(guest => text_search.fold(guest.person.name))

  if night.phase is :called_off {
    <p class="empty">"This night was called off."</p>
    return
  }

  if not night.is_open_for_check_in {
    <p class="empty">"Check-in opens two hours before the night starts."</p>
    return
  }

  <div class="row finder">
    <Finder night_id={night.id} guests={guests}/>
    <a class="button" href="/record?night={night.id}"><Icon name={icons.plus}/>"Someone new"</a>
  </div>
  if guests.is_empty() { <p class="empty">"Nobody has been checked in."</p> }
  <ul class="people" id="check-in">
    for guest in @rows key guest.person.id { <CheckInRow night={night} guest={guest}/> }
  </ul>
}

view CheckInRow(night: NightCard, guest: Guest) {
  live saving = Server.attendance.set.pending.last_where(call => {
    call.args.night_id == night.id and call.args.newcomer_id == guest.person.id
  })

  <li>
    <PersonSummary person={guest.person} planned={night.plan.planned}/>
    <label class="came">
      <input
        type="checkbox"
        aria-label="{guest.person.name} came"
        checked={@saving?.args.did_come else guest.did_come}
        on.change={Server.attendance.set(night.id, guest.person.id, checked)}
      />
      "Came"
    </label>
  </li>
}

const most_matches = 20

// Checks in anyone on the list, whether or not they were invited.
view Finder(night_id: Str, guests: [Guest]) {
  var typed = ""
  live everyone = Server.newcomers.list()
  live matches = (@everyone else [])
    .filter(person => not guests.any(guest => guest.did_come and guest.person.id == person.id))
    .filter(person => text_search.contains(person.name, @typed.trim()))
    .map(person => combobox.Option { value: person.id, label: person.name })

  <combobox.Combobox
    aria-label="Check someone in"
    placeholder="Type a name to check them in"
    data-never-store=""
    mode={:auto_highlight}
    text={@typed}
    options={@matches[..min(@matches.size, most_matches)]}
    on.input={@typed = value}
    on.pick={
      @typed = ""
      Server.attendance.set(night_id, value.value, true)
    }
  >
    view row(option) { {option.label} }
  </combobox.Combobox>
}
