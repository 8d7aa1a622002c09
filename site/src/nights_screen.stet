// Every night, past and to come.
import icons { Icon }
import ../../src/account
import ../../src/nights
import ./layout { Shell }
import ./night_parts { NightLink }

view NightsScreen() at "/nights" in Shell {
  live me = await Server.account.me()
  live all = await Server.nights.list()
  live coming = @all.filter(night => night.is_ahead)
  live past = @all.filter(night => not night.is_ahead).reversed()

  <title>"Nights"</title>
  <header>
    <h1>"Nights"</h1>
    if @me.is_organizer {
      <a class="button primary" href="/new-night"><Icon name={icons.plus}/>"Post a night"</a>
    }
  </header>
  <section id="coming">
    <h2>"Coming up"</h2>
    if @coming.is_empty() {
      <p class="empty">"The organizer hasn't posted the next night yet."</p>
    }
    <ul class="night-list">
      for night in @coming { <NightLink night={night}/> }
    </ul>
  </section>
  if not @past.is_empty() {
    <section id="past">
      <h2>"Past nights"</h2>
      <ul class="night-list">
        for night in @past { <NightLink night={night}/> }
      </ul>
    </section>
  }
}
