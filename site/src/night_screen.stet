// One night: its plan, who to invite, and who came.
import widgets/tabs
import ../../src/account
import ../../src/guests
import ../../src/invitations
import ../../src/nights { NightCard }
import ../../src/telling { GuestToTell }
import ./change_message { ChangeDialog }
import ./check_in { CheckIn }
import ./invitation_message { InvitationDialog }
import ./invited_list { InvitedList }
import ./layout { Shell }
import ./night_buttons { OrganizerButtons }
import ./night_parts { NightTargets, PhaseBadge, day_name, particulars }
import ./suggestions { Suggestions }

type Tab = invite | invited | check_in

view NightScreen(id: Text, edit tab: Tab? = none) at "/nights/{id}" in Shell {
  live me = await Server.account.me()
  live night = await Server.nights.one(id)
  live guests = await Server.guests.list(id)
  live ranked = await Server.guests.to_invite(id)
  live reserved = await Server.guests.reserved(id)
  live to_tell = await Server.telling.at_night(id)
  live offered = Tab.all.filter(it => it is not :invite or @night.takes_invitations)
  live shown = if @tab is some(chosen) and @offered.has(chosen) {
    chosen
  } else {
    first_tab(@night)
  }

  var writing_to: Text? = none
  var writing_of_change: GuestToTell? = none

  <title>{day_name(@night.plan.starts)}</title>
  <NightHeader
    night={@night}
    is_organizer={@me.is_organizer}
    to_tell_if_off={@to_tell.if_called_off}
  />
  <tabs.Tabs
    id="night"
    aria-label="Guests"
    items={@offered}
    selected={@shown}
    on.select={@tab = value}
  >
    view label(item) {
      match item {
        :invite => "To invite ({@ranked.size})"
        :invited => "Invited ({@guests.count(guest => guest.invited is not none)})"
        :check_in => "Check-in ({@guests.count(guest => guest.did_come)})"
      }
    }
  </tabs.Tabs>
  <tabs.Panel id="night" class="stack">
    match @shown {
      :invite => <Suggestions
        night={@night}
        ranked={@ranked}
        reserved={@reserved}
        guests={@guests}
        on.invite={
          await Server.invitations.invite(id, value)
          @writing_to = value
        }
      />
      :invited => <InvitedList
        night={@night}
        guests={@guests}
        to_tell={@to_tell.notices}
        on.write={@writing_to = value}
        on.write_of_change={@writing_of_change = value}
      />
      :check_in => <CheckIn night={@night} guests={@guests}/>
    }
  </tabs.Panel>
  if @guests.first_where(it => it.is_my_guest and it.person.id == @writing_to) is some(guest) {
    <InvitationDialog
      key={guest.person.id}
      person={guest.person}
      night={@night}
      sender={@me.name}
      on.close={@writing_to = none}
    />
  }
  if @writing_of_change is some(opened) {
    <ChangeDialog
      opened={opened}
      to_tell={@to_tell.notices}
      sender={@me.name}
      on.close={@writing_of_change = none}
    />
  }
}

fn first_tab(night: NightCard) -> Tab {
  if night.phase is :called_off { return :invited }
  if night.takes_invitations and not night.is_open_for_check_in { :invite } else { :check_in }
}

view NightHeader(night: NightCard, is_organizer: Bool, to_tell_if_off: Int) {
  <div class="hero">
    <header>
      <hgroup>
        <h1>{day_name(night.plan.starts)}</h1>
        <p>{particulars(night.plan)}</p>
      </hgroup>
      <PhaseBadge night={night}/>
      if is_organizer {
        <OrganizerButtons night={night} to_tell_if_off={to_tell_if_off}/>
      }
    </header>
    <NightTargets night={night}/>
    if not night.plan.note.is_blank() { <p class="note">{night.plan.note}</p> }
  </div>
}
