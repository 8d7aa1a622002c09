// The guests who have to be told that their night has changed.
import calls
import ../../src/account { Me }
import ../../src/telling { GuestToTell, UndoableTold, UnheardChange }
import ./change_message { ChangeDialog }
import ./night_parts { news_label }
import ./stops { StoppableButton }

data Logged { name: Text, told: UndoableTold }

pub view GuestsToTell(to_tell: [GuestToTell], me: Me) {
  var writing: GuestToTell? = none
  var logged: Logged? = none

  if not to_tell.is_empty() {
    <section id="to-tell">
      <h2>"Guests to tell"</h2>
      <ul class="people">
        for guest in to_tell key "{guest.change.night_id} {guest.change.newcomer_id}" {
          <ToTellRow
            guest={guest}
            names_greeter={me.is_organizer}
            on.write={@writing = guest}
            on.log={@logged = value}
          />
        }
      </ul>
    </section>
  }
  if @logged is some(last) {
    <LoggedLine key={last.told.id} logged={last} on.undone={@logged = none}/>
  }
  if @writing is some(opened) {
    <ChangeDialog opened={opened} to_tell={to_tell} sender={me.name} on.close={@writing = none}/>
  }
}

// `on.log` is given none when Told is pressed, and then the Told, if that changed anything.
view ToTellRow(guest: GuestToTell, names_greeter: Bool, on.write, on.log: Logged?) {
  live row = stops.guest_row(to_tell: guest)

  fn tell() {
    on.log(none)
    told = await @row.tell(guest)
    await on.log(told.map(it => Logged { name: guest.name, told: it }))
  }

  <li>
    <div class="summary">
      <h3><a href="/newcomers/{guest.change.newcomer_id}">{guest.name}</a></h3>
      <ChangeSummary change={guest.change}/>
      if names_greeter {
        <small class="muted greeter">"Invited by {guest.by_name}"</small>
      }
    </div>
    <TellButtons name={guest.name} on.write={on.write()} on.tell={await tell()}/>
  </li>
}

view LoggedLine(logged: Logged, on.undone) {
  live decision = calls.deciding_on(logged.told)

  // Someone else may undo it too, from the Invited list.
  live undone = Server.telling.undone(logged.told.night_id, logged.told.newcomer_id)

  task leave {
    run while @undone is some(some(id)) and id == logged.told.id

    on.undone()
  }

  <p class="alert reminder" id="logged" role="status">
    <span>"{logged.name} is logged as told"</span>
    <button class="link" on.click={await stops.undo_told(@decision.seen)}>"Undo"</button>
  </p>
}

pub view ChangeSummary(change: UnheardChange) {
  <div class="change">
    <div class="muted">"Last heard: {news_label(change.heard)}"</div>
    <div>"Now: {news_label(change.current)}"</div>
  </div>
}

pub view TellButtons(name: Str, on.write, on.tell) {
  <div class="row">
    <button aria-label="Write to {name}" on.click={on.write()}>"Write"</button>
    <StoppableButton aria-label="Told: {name}" on.press={await on.tell()}>"Told"</StoppableButton>
  </div>
}
