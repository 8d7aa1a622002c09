# Reviews

## 2027-01-09, after Undo (at 537730b)

**What I tried.** I read the server and the page, and ran scenes by `stet eval`:
- Told and Undo with double taps, lost and late replies, no network, a hidden tab, a restart, a
  removed guest and a second person's screen.
- Nights that are changed and changed back under an open message, forms that are open during someone
  else's edit, and starts at the clock changes.
- Odd names and places, in the forms and in the Email and Text links. Joining, or being added, with
  an address that's in use. About 1,500 random presses, and pictures at a phone's size.

On the built server I tried a stranger, a repeated Told, a restart and eight Undos at once. With 2,000
newcomers, 101 nights and 500 guests to tell, each list took under 30 ms. I found nothing wrong in the
server. All three bugs are in the page. I didn't try an upgrade from an earlier release's data.

Each case starts from `friday_party()` in src/telling.tests. The night is on Friday, and Ann has
invited Rosa ("Coming"), Ida (no reply) and Sam. Olga is an organizer.

### Bugs, worst first

**1. A reworded message gives no warning when the night is changed back, so the wrong day can be sent.**
- *Input:* Ann invites Lev, and rewords the message. Olga moves the night to Saturday, and the message
  warns of that. Ann corrects it to "Come Saturday". Olga moves the night back to Friday.
- *Right:* It warns that the night is now on Friday. NOTES.md says that a reworded invitation "warns
  of a new time or place", and that a reworded message about a change "warns of any later change".
- *Seen:* There's no warning, and Text offers to send "Come Saturday". Lev counts as having heard
  Friday, so he's on nobody's list to tell, and would come on the wrong day.
- *Also seen, in a message about a change:* Olga moves the night to Saturday, and Ann rewords Rosa's
  message. Olga calls it off, and Ann corrects it to "It is off". Olga puts it back on. Text offers
  "It is off", with no warning. The same goes for Saturday, Sunday and Saturday again.

**2. Told isn't always stopped after its row has changed, so a guest is logged as told of a day that
they weren't sent.**
- *Input:* Ann has also invited Lev to another night. Olga moves Friday to Saturday. On her first
  screen, Ann copies the message to Rosa about Saturday, and leaves that screen showing. Olga moves the
  night to Sunday. Eleven minutes later Ann logs Lev as "Coming", and then presses Told for Rosa.
- *Right:* That press is stopped, as it is after one minute, or if she leaves Lev alone. NOTES.md: "If
  a row changes while it's on the screen, the next press of Told is stopped, once."
- *Seen:* It's accepted with no warning. The row did say Sunday by then. Rosa is logged as having
  heard Sunday, and leaves the list.
- *Also seen:* After those eleven minutes, a Told for Rosa that's stopped lets the next one, for Ida,
  straight through. And with no wait, Told isn't stopped if Olga moves the night from Saturday back to
  Friday, and five seconds later to Sunday.

**3. Undo isn't stopped if the Told on the screen was undone and then followed by someone else's.**
- *Input:* Olga moves the night to Saturday. Ann presses Told for Rosa by mistake, and opens the
  Invited list. While it's open, Olga undoes that, tells Rosa herself, and logs "Coming". Ann then
  presses Undo, meaning to take back her own.
- *Right:* That press is stopped. NOTES.md: "If another comes while its row is on the Invited list, the
  next press of Undo is stopped, once."
- *Seen:* Olga's Told, which the row showed by then, is undone with no warning. Rosa needs telling
  again, and her "Coming" for Saturday is lost.

### For the owner to decide

README.md or NOTES.md allows each of these. I tried them, and each could hurt someone.
- **Undo drops a newer reply, and doesn't say so** (the open question in NOTES.md). Rosa is told of
  Saturday, and says "Can't come". One tap on Undo, which is right beside Write on a phone, erases
  that, and pressing Told again doesn't bring it back. If the night moves back to Friday instead, she
  counts as "Coming", and nobody is listed to tell her. Likewise Ida, who said "Coming" for Saturday,
  is then on no list. Should Undo ask first, or be refused, once there's a newer reply?
- **One tap undoes a check-in, even at a night that's long over.** Unticking "Came" for Maya, who
  wasn't invited, takes her row away without asking, and she goes from ready to "Still hoping". A
  greeter can then remove the wish that it had met. Should that ask first?
- **Finding someone by name leaves out whoever is already there.** If Ann is already checked in,
  typing "Ann" and Enter checks in Joanna. "Rosa" and Enter invites Rosalind, whom no other greeter
  can then invite. Clicking the empty field and pressing Enter checks in the first person on the list.
  Should it say "Ann is already checked in" instead?
- **A guest whose invitation was taken back is never listed to tell,** though the message may have
  been sent. Take back Ida's, call the night off, and nobody is reminded of her.
