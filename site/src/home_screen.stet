// The first screen: the next night, and who needs to hear from a greeter.
import icons { Icon }
import ../../src/account
import ../../src/guests
import ../../src/nights { NightCard }
import ../../src/overview { Progress, Unanswered }
import ../../src/people { Person, Stage }
import ../../src/telling
import ./guests_to_tell { GuestsToTell }
import ./invited_list { ReplyButtons }
import ./layout { Shell }
import ./membership_parts { MembershipButtons, stage_story }
import ./night_parts { NightTargets, PhaseBadge, day_name, particulars }
import ./person_parts { PersonSummary }
import ./stops

view HomeScreen() at "/" in Shell {
  live me = await Server.account.me()
  live agenda = await Server.overview.agenda()
  live progress = await Server.overview.progress()
  live to_tell = await Server.telling.list()

  <header>
    <h1>"Clear skies, {@me.name}"</h1>
    <a class="button primary" href="/record"><Icon name={icons.plus}/>"Record a newcomer"</a>
  </header>
  for night in @agenda.to_report {
    <ReportReminder night={night} is_organizer={@me.is_organizer}/>
  }
  <GuestsToTell to_tell={@to_tell} me={@me}/>
  if @agenda.next is some(night) {
    <NextNight night={night}/>
  } else {
    <div class="hero">
      <h2>"No night is coming up"</h2>
      <p>"Once an organizer posts one, this will show who has been hoping to see its targets."</p>
      if @me.is_organizer {
        <div><a class="button" href="/new-night">"Post a night"</a></div>
      }
    </div>
  }
  <Figures progress={@progress}/>
  <section id="ready">
    <h2>"Ready to be asked about joining"</h2>
    if @progress.ready.is_empty() {
      <p class="empty">"People appear here once they've seen something that they wished for."</p>
    }
    <JoiningList people={@progress.ready} stage={:ready}/>
  </section>
  if not @agenda.unanswered.is_empty() { <UnansweredList unanswered={@agenda.unanswered}/> }
  if not @progress.asked.is_empty() {
    <section id="asked">
      <h2>"Thinking about joining"</h2>
      <JoiningList people={@progress.asked} stage={:asked}/>
    </section>
  }
}

view ReportReminder(night: NightCard, is_organizer: Bool) {
  <p class="alert warning reminder">
    <span>"{day_name(night.plan.starts)} has no sky report yet, so it hasn't met any wishes."</span>
    if is_organizer {
      <a href="/nights/{night.id}/report">"Record what was seen"</a>
    }
  </p>
}

view NextNight(night: NightCard) {
  live guests = Server.guests.list(night.id)
  live ranked = Server.guests.to_invite(night.id)

  <div class="hero">
    <header>
      <hgroup>
        <h2>"Next night: {day_name(night.plan.starts)}"</h2>
        <p>{particulars(night.plan)}</p>
      </hgroup>
      <PhaseBadge night={night}/>
    </header>
    <NightTargets night={night}/>
    <div class="row">
      <a class="button" href="/nights/{night.id}">
        if night.is_open_for_check_in { "Check people in" } else { "See who to invite" }
        <Icon name={icons.arrow_right}/>
      </a>
      if @guests is some(guests) and @ranked is some(ranked) {
        invited = guests.count(guest => guest.invited is not none)
        coming = guests.count(guest => guest.invited?.reply == :coming)
        <span id="turnout">"{ranked.size} to invite · {invited} invited · {coming} coming"</span>
      }
    </div>
  </div>
}

view Figures(progress: Progress) {
  <dl class="stats">
    <div><dt>"Newcomers"</dt><dd>{progress.newcomers}</dd></div>
    <div><dt>"Wishes met"</dt><dd>"{progress.wishes_met} of {progress.wishes}"</dd></div>
    <div><dt>"Ready to ask"</dt><dd>{progress.ready.size}</dd></div>
    <div><dt>"Joined"</dt><dd>{progress.members}</dd></div>
  </dl>
}

const most_listed = 10

view JoiningList(people: [Person], stage: Stage) {
  <ul class="people">
    for person in people[..min(people.size, most_listed)] {
      <li>
        <PersonSummary person={person}>
          <small class="muted">{stage_story(person)}</small>
        </PersonSummary>
        <MembershipButtons person={person}/>
      </li>
    }
  </ul>
  if people.size > most_listed {
    <a href="/newcomers?filter=stage:{stage.name}">"See all {people.size}"</a>
  }
}

view UnansweredList(unanswered: [Unanswered]) {
  <section id="unanswered">
    <h2>"Your invitations with no reply"</h2>
    <ul class="people">
      for item in unanswered key "{item.invited.night_id} {item.invited.newcomer_id}" {
        <UnansweredRow item={item}/>
      }
    </ul>
  </section>
}

view UnansweredRow(item: Unanswered) {
  live row = stops.guest_row(invited: item.invited)

  <li>
    <div class="summary">
      <h3><a href="/newcomers/{item.invited.newcomer_id}">{item.name}</a></h3>
      <small class="muted">"For {day_name(item.starts)}"</small>
    </div>
    <ReplyButtons
      name={item.name}
      chosen={item.invited.reply}
      on.reply={await @row.log_reply(item.invited, value)}
    />
  </li>
}
