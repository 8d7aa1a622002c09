// The guests who have to be told that their night has changed.
import calls
import ../../src/account { Me }
import ../../src/telling { Change, Notice, Telling }
import ./change_message { ChangeDialog }
import ./night_parts { news_label }
import ./stops { StoppableButton }

data Logged { name: Text, telling: Telling }

pub view GuestsToTell(notices: [Notice], me: Me) {
  var writing: Notice? = none
  var logged: Logged? = none

  if not notices.is_empty() {
    <section id="to-tell">
      <h2>"Guests to tell"</h2>
      <ul class="people">
        for notice in notices key "{notice.change.night_id} {notice.change.newcomer_id}" {
          <ToTellRow
            notice={notice}
            names_greeter={me.is_organizer}
            on.write={@writing = notice}
            on.log={@logged = value}
          />
        }
      </ul>
    </section>
  }
  if @logged is some(last) {
    <LoggedLine key={last.telling.id} logged={last} on.undone={@logged = none}/>
  }
  if @writing is some(opened) {
    <ChangeDialog opened={opened} notices={notices} sender={me.name} on.close={@writing = none}/>
  }
}

// `on.log` is given none when Told is pressed, and then the Told, if that changed anything.
view ToTellRow(notice: Notice, names_greeter: Bool, on.write, on.log: Logged?) {
  live row = stops.guest_row(to_tell: notice)

  fn tell() {
    on.log(none)
    telling = await @row.tell(notice)
    await on.log(telling.map(it => Logged { name: notice.name, telling: it }))
  }

  <li>
    <div class="summary">
      <h3><a href="/newcomers/{notice.change.newcomer_id}">{notice.name}</a></h3>
      <ChangeSummary change={notice.change}/>
      if names_greeter {
        <small class="muted greeter">"Invited by {notice.by_name}"</small>
      }
    </div>
    <TellButtons name={notice.name} on.write={on.write()} on.tell={await tell()}/>
  </li>
}

view LoggedLine(logged: Logged, on.undone) {
  live decision = calls.deciding_on(logged.telling)

  // Someone else may undo it too, from the Invited list.
  live undone = Server.telling.undone(logged.telling.night_id, logged.telling.newcomer_id)

  task leave {
    run while @undone is some(some(id)) and id == logged.telling.id

    on.undone()
  }

  <p class="alert reminder" id="logged" role="status">
    <span>"{logged.name} is logged as told"</span>
    <button class="link" on.click={await stops.undo_told(@decision.seen)}>"Undo"</button>
  </p>
}

pub view ChangeSummary(change: Change) {
  <div class="change">
    <div class="muted">"Last heard: {news_label(change.heard)}"</div>
    <div>"Now: {news_label(change.current)}"</div>
  </div>
}

pub view TellButtons(name: Str, on.write, on.tell) {
  <div class="row">
    <button aria-label="Write to {name}" on.click={on.write()}>"Write"</button>
    <StoppableButton aria-label="Told: {name}" on.press={await on.tell()}>"Told"</StoppableButton>
  </div>
}
