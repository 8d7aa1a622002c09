// One newcomer.
import icons { Icon }
import locale
import ../../src/newcomers
import ../../src/people { Wish }
import ./layout { Shell }
import ./membership_parts { MembershipButtons, StageBadge, stage_story }
import ./person_parts { CloudyBadge, ContactLinks }
import ./target_art { TargetArt }

view NewcomerScreen(id: Text) at "/newcomers/{id}" in Shell {
  live person = await Server.newcomers.one(id)

  <title>{@person.name}</title>
  <header>
    <hgroup><h1>{@person.name}</h1><ContactLinks person={@person}/></hgroup>
    <a class="button" href="/newcomers/{id}/edit"><Icon name={icons.pencil}/>"Edit"</a>
  </header>
  if not @person.note.is_blank() { <p class="note">{@person.note}</p> }
  <section>
    <div class="row"><h2>"Wishes"</h2><CloudyBadge person={@person}/></div>
    <ul class="cards">
      for wish in @person.wishes key wish.target.id { <WishCard wish={wish}/> }
    </ul>
  </section>
  <section id="joining" class="stack">
    <div class="row"><h2>"Joining"</h2><StageBadge stage={@person.stage}/></div>
    <p>{stage_story(@person)}</p>
    <MembershipButtons person={@person}/>
  </section>
}

view WishCard(wish: Wish) {
  <li class="card target-card" class.is-met={wish.met_at is not none}>
    <TargetArt target={wish.target}/>
    <div>
      <h3>{wish.target.name}</h3>
      if wish.met_at is some(night) {
        <small class="success">"Seen {locale.moment_date(night)}"</small>
      } else {
        <small class="muted">"Still waiting"</small>
      }
    </div>
  </li>
}
