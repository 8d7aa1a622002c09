test "an earlier release's guest has heard the night as it stood at the upgrade" {
  (starts, outcome) = (
    Moment.from_ms(1_800_000_000_000),
    each(Outcome.pending, Outcome.called_off, Outcome.reported(["mars"])),
  )
  saved = NightV1 { starts, place: "Pier", note: "Dress warmly", planned: ["mars"], outcome }
  night = Night.upgrade(saved)
  expect (night.starts, night.place, night.note, night.planned, night.outcome)
    == (starts, "Pier", "Dress warmly", ["mars"], outcome)

  invitation = Invitation { made: Stamp { by: "ann", at: starts - 48h }, reply: :coming }
  changed = Night { ..night, starts: starts + 24h, place: "Dome", outcome: :pending }
  expect invitation.last_heard(changed)
    == News { starts, place: "Pier", is_on: outcome != :called_off }
}
