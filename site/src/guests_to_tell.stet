// The guests who have to be told that their night has changed.
import calls
import ../../src/account { Me }
import ../../src/telling { Change, Notice }
import ./change_message { ChangeDialog }
import ./night_parts { news_label }

pub view GuestsToTell(notices: [Notice], me: Me) {
  var writing: Notice? = none

  if not notices.is_empty() {
    <section id="to-tell">
      <h2>"Guests to tell"</h2>
      <ul class="people">
        for notice in notices key "{notice.change.night_id} {notice.change.newcomer_id}" {
          <li>
            <div class="summary">
              <h3><a href="/newcomers/{notice.change.newcomer_id}">{notice.name}</a></h3>
              <ChangeSummary change={notice.change}/>
              if me.is_organizer {
                <small class="muted greeter">"Invited by {notice.by_name}"</small>
              }
            </div>
            <TellButtons notice={notice} on.write={@writing = notice}/>
          </li>
        }
      </ul>
    </section>
  }
  if @writing is some(opened) {
    <ChangeDialog opened={opened} notices={notices} sender={me.name} on.close={@writing = none}/>
  }
}

pub view ChangeSummary(change: Change) {
  <div class="change">
    <div class="muted">"Last heard: {news_label(change.heard)}"</div>
    <div>"Now: {news_label(change.current)}"</div>
  </div>
}

pub view TellButtons(notice: Notice, on.write) {
  // The row may have followed a change while the greeter was away, sending their message.
  live decision = calls.deciding_on(notice.change)

  <div class="row">
    <button aria-label="Write to {notice.name}" on.click={on.write()}>"Write"</button>
    <button
      aria-label="Told: {notice.name}"
      on.click={_ = await Server.telling.log_told(@decision.seen)}
    >
      "Told"
    </button>
  </div>
}
