// One newcomer.
import calls
import icons { Icon }
import locale
import router
import widgets/dialog
import ../../src/account
import ../../src/history { Entry }
import ../../src/newcomers
import ../../src/people { Wish }
import ./invited_list { their_reply }
import ./layout { Shell }
import ./membership_parts { MembershipButtons, StageBadge, stage_story }
import ./night_parts { NightLink }
import ./person_parts { CloudyBadge, ContactLinks }
import ./target_art { TargetArt }

view NewcomerScreen(id: Text) at "/newcomers/{id}" in Shell {
  live me = await Server.account.me()
  live person = await Server.newcomers.one(id)
  live entries = await Server.history.of_newcomer(id)

  <title>{@person.name}</title>
  <header>
    <hgroup><h1>{@person.name}</h1><ContactLinks person={@person}/></hgroup>
    <a class="button" href="/newcomers/{id}/edit"><Icon name={icons.pencil}/>"Edit"</a>
    if @me.is_organizer { <RemoveButton id={id} name={@person.name}/> }
  </header>
  if not @person.note.is_blank() { <p class="note">{@person.note}</p> }
  <section>
    <div class="row"><h2>"Wishes"</h2><CloudyBadge person={@person}/></div>
    <ul class="cards">
      for wish in @person.wishes key wish.target.id { <WishCard wish={wish}/> }
    </ul>
  </section>
  <section id="joining" class="stack">
    <div class="row"><h2>"Joining"</h2><StageBadge stage={@person.stage}/></div>
    <p>{stage_story(@person)}</p>
    <MembershipButtons person={@person}/>
  </section>
  <section id="history">
    <h2>"Nights"</h2>
    if @entries.is_empty() {
      <p class="empty">"They haven't come to a night, or been invited to one."</p>
    }
    <ul class="night-list">
      for entry in @entries key entry.night.id {
        <NightLink night={entry.night}><b class="part">{their_part(entry)}</b></NightLink>
      }
    </ul>
  </section>
}

view WishCard(wish: Wish) {
  <li class="card target-card" class.is-met={wish.met_at is not none}>
    <TargetArt target={wish.target}/>
    <div>
      <h3>{wish.target.name}</h3>
      if wish.met_at is some(night) {
        <small class="success">"Seen {locale.moment_date(night)}"</small>
      } else {
        <small class="muted">"Still waiting"</small>
      }
    </div>
  </li>
}

fn their_part(entry: Entry) -> Text {
  invited = entry.invited else return "Came"
  outcome = if entry.did_come {
    "Came"
  } else if entry.night.phase is :reported {
    "Didn't come"
  } else {
    their_reply(invited)
  }

  "Invited by {invited.by_name} · {outcome}"
}

view RemoveButton(id: Text, name: Text) {
  live decision = calls.deciding_on(name)

  action remove() {
    skip if running

    detail = "Their details, wishes, invitations and attendance will all go. This can't be undone."
    if await dialog.confirm(
      "Remove {name}?",
      detail,
      accept: "Remove for good",
      is_destructive: true,
    ) {
      await Server.newcomers.remove(id, @decision.seen)
      router.replace("/newcomers")
    }
  }

  <button class="ghost" on.click={remove()}>"Remove"</button>
}
