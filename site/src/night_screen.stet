// One night.
import locale
import ../../src/account
import ../../src/guests
import ../../src/nights
import ./check_in { CheckIn }
import ./layout { Shell }
import ./night_buttons { OrganizerButtons }
import ./night_parts { NightTargets, PhaseBadge, day_name }

view NightScreen(id: Text) at "/nights/{id}" in Shell {
  live me = await Server.account.me()
  live night = await Server.nights.one(id)
  live guests = await Server.guests.list(id)

  <title>{day_name(@night.plan.starts)}</title>
  <div class="hero">
    <header>
      <hgroup>
        <h1>{day_name(@night.plan.starts)}</h1>
        <p>"{locale.moment_time(@night.plan.starts)} · {@night.plan.place}"</p>
      </hgroup>
      <PhaseBadge night={@night}/>
      if @me.is_organizer { <OrganizerButtons night={@night}/> }
    </header>
    <NightTargets night={@night}/>
    if not @night.plan.note.is_blank() { <p class="note">{@night.plan.note}</p> }
  </div>
  <CheckIn night={@night} guests={@guests}/>
}
