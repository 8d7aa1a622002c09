// The guests who have to be told that their night has changed.
import calls
import ../../src/telling { Change, Notice }
import ./night_parts { news_label }

pub view GuestsToTell(notices: [Notice], is_organizer: Bool) {
  if not notices.is_empty() {
    <section id="to-tell">
      <h2>"Guests to tell"</h2>
      <ul class="people">
        for notice in notices key "{notice.change.night_id} {notice.change.newcomer_id}" {
          <li>
            <div class="summary">
              <h3><a href="/newcomers/{notice.change.newcomer_id}">{notice.name}</a></h3>
              <ChangeSummary change={notice.change}/>
              if is_organizer {
                <small class="muted greeter">"Invited by {notice.by_name}"</small>
              }
            </div>
            <TellButtons notice={notice}/>
          </li>
        }
      </ul>
    </section>
  }
}

view ChangeSummary(change: Change) {
  <div class="change">
    <div class="muted">"Last heard: {news_label(change.heard)}"</div>
    <div>"Now: {news_label(change.current)}"</div>
  </div>
}

view TellButtons(notice: Notice) {
  // The row may have followed a change while the greeter was away, sending their message.
  live decision = calls.deciding_on(notice.change)

  <div class="row">
    <button
      aria-label="Told: {notice.name}"
      on.click={await Server.telling.log_told(@decision.seen)}
    >
      "Told"
    </button>
  </div>
}
