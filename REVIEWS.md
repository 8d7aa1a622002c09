# Reviews

## 2027-01-09, after Undo (at 537730b)

**What I tried.** I read the server and the page, and ran scenes by `stet eval`:
- Told and Undo with double taps, lost and late replies, no network, a hidden tab, a restart, a
  removed guest and a second person's screen.
- Nights that are changed and changed back under an open message, forms that are open during someone
  else's edit, and starts at the clock changes.
- Odd names and places, in the forms and in the Email and Text links. Joining, or being added, with
  an address that's in use. About 1,500 random presses, and pictures at a phone's size.

On the built server I tried a stranger, a repeated Told, a restart and eight Undos at once. With 2,000
newcomers, 101 nights and 500 guests to tell, each list took under 30 ms. I found nothing wrong in the
server. All three bugs are in the page. I didn't try an upgrade from an earlier release's data.

Each case starts from `friday_party()` in src/telling.tests. The night is on Friday, and Ann has
invited Rosa ("Coming"), Ida (no reply) and Sam. Olga is an organizer.

### Bugs, worst first

**1. A reworded message gives no warning when the night is changed back, so the wrong day can be sent.**
- *Input:* Ann invites Lev, and rewords the message. Olga moves the night to Saturday, and the message
  warns of that. Ann corrects it to "Come Saturday". Olga moves the night back to Friday.
- *Right:* It warns that the night is now on Friday. NOTES.md says that a reworded invitation "warns
  of a new time or place", and that a reworded message about a change "warns of any later change".
- *Seen:* There's no warning, and Text offers to send "Come Saturday". Lev counts as having heard
  Friday, so he's on nobody's list to tell, and would come on the wrong day.
- *Also seen, in a message about a change:* Olga moves the night to Saturday, and Ann rewords Rosa's
  message. Olga calls it off, and Ann corrects it to "It is off". Olga puts it back on. Text offers
  "It is off", with no warning. The same goes for Saturday, Sunday and Saturday again.

**2. Told isn't always stopped after its row has changed, so a guest is logged as told of a day that
they weren't sent.**
- *Input:* Ann has also invited Lev to another night. Olga moves Friday to Saturday. On her first
  screen, Ann copies the message to Rosa about Saturday, and leaves that screen showing. Olga moves the
  night to Sunday. Eleven minutes later Ann logs Lev as "Coming", and then presses Told for Rosa.
- *Right:* That press is stopped, as it is after one minute, or if she leaves Lev alone. NOTES.md: "If
  a row changes while it's on the screen, the next press of Told is stopped, once."
- *Seen:* It's accepted with no warning. The row did say Sunday by then. Rosa is logged as having
  heard Sunday, and leaves the list.
- *Also seen:* After those eleven minutes, a Told for Rosa that's stopped lets the next one, for Ida,
  straight through. And with no wait, Told isn't stopped if Olga moves the night from Saturday back to
  Friday, and five seconds later to Sunday.

**3. Undo isn't stopped if the Told on the screen was undone and then followed by someone else's.**
- *Input:* Olga moves the night to Saturday. Ann presses Told for Rosa by mistake, and opens the
  Invited list. While it's open, Olga undoes that, tells Rosa herself, and logs "Coming". Ann then
  presses Undo, meaning to take back her own.
- *Right:* That press is stopped. NOTES.md: "If another comes while its row is on the Invited list, the
  next press of Undo is stopped, once."
- *Seen:* Olga's Told, which the row showed by then, is undone with no warning. Rosa needs telling
  again, and her "Coming" for Saturday is lost.

### For the owner to decide

README.md or NOTES.md allows each of these. I tried them, and each could hurt someone.
- **Undo drops a newer reply, and doesn't say so** (the open question in NOTES.md). Rosa is told of
  Saturday, and says "Can't come". One tap on Undo, which is right beside Write on a phone, erases
  that, and pressing Told again doesn't bring it back. If the night moves back to Friday instead, she
  counts as "Coming", and nobody is listed to tell her. Likewise Ida, who said "Coming" for Saturday,
  is then on no list. Should Undo ask first, or be refused, once there's a newer reply?
- **One tap undoes a check-in, even at a night that's long over.** Unticking "Came" for Maya, who
  wasn't invited, takes her row away without asking, and she goes from ready to "Still hoping". A
  greeter can then remove the wish that it had met. Should that ask first?
- **Finding someone by name leaves out whoever is already there.** If Ann is already checked in,
  typing "Ann" and Enter checks in Joanna. "Rosa" and Enter invites Rosalind, whom no other greeter
  can then invite. Clicking the empty field and pressing Enter checks in the first person on the list.
  Should it say "Ann is already checked in" instead?
- **A guest whose invitation was taken back is never listed to tell,** though the message may have
  been sent. Take back Ida's, call the night off, and nobody is reminded of her.

## 2027-01-09, a second look (at e01511d)

**What I tried.** The code is as the review above found it, so I left Told and Undo, and tried these:
- Upgrades. I built four earlier releases (0ba1163, 731a4d0, d094bf4 and 18cd5df), filled each, and
  started this one on its data. Nothing was lost, and Told and Undo worked on the old invitations.
  Going back was refused, and did no harm.
- On the built server, a store that's cut short, damaged or missing a file, and a second server on the
  same data. It refused to start each time. Also races of recording, inviting, checking in and
  removing, and oversized input.
- Scenes of moving a night around its check-in, two organizers on one report, forms after a reload or
  Back, check-in with a bad network, double presses on joining, searching for odd names, odd phone
  numbers, and links that are expired or sent again. A removed newcomer left the files within 36 hours.
- The red light, in pictures at a phone's size, and in Chromium against the built server.

I didn't try `stet release`, out/backup or a real mail relay.

### Bugs, worst first

**1. A night that people came to can be moved to a later evening, and their wishes are then met by a
sky that they never saw.**
- *Input:* Start from `friday_party()`. Rosa, who wishes for Saturn, is checked in on Friday. It's
  cloudy, and there's no report. On Saturday at 6:30 PM, Olga changes the start to Saturday at 8 PM,
  to try again. Rosa stays at home. Afterward, Olga reports that Saturn was seen.
- *Right:* The move is refused with "People came to this night. Post a new night instead.", as it is
  at 4 PM. NOTES.md: a night that someone is checked in at "can't be called off or moved into the
  future". SPEC.md: a wish is met only when the person attended a night on which it was seen.
- *Seen:* It's accepted with no warning. Rosa is ticked as "Came" for Saturday, before it has begun.
  "Guests to tell" has Tess, Ida and Sam, and not her, so she doesn't hear of it. After the report she
  has "Saturn's rings, Seen Mar 6", and is "Ready to ask".
- *Also:* The same happens if Olga makes the change at 11 PM on Saturday, though NOTES.md doesn't
  forbid that move. src/model_club.tests allows a move up to two hours ahead too, which NOTES.md doesn't.

**2. With the red light on, every notice is bright white.**
- *Input:* Turn on the red light at a night's check-in, and lose the connection. Press nothing.
- *Right:* The screen stays red, as the dialogs, menus and toasts do. README.md says that it's "for
  use beside the telescopes", which is also where the signal is poor.
- *Seen:* Within four seconds of the server's stopping, "This page couldn't be brought up to date"
  appears in a white panel across the screen. So does "The server can't be reached". If the session
  ends, the whole sign-in screen is in full color.

**3. On a slow network, inviting two people in a row opens only the second one's message.**
- *Input:* Ida and Kai are on a night's ranking. Ann presses Invite for Ida, and that request takes 1.5
  seconds (`:late_request(1500ms)`). After 0.7 seconds she presses Invite for Kai.
- *Right:* She gets each message in turn, or the second press is stopped. An invitation is logged so
  that its greeter can send it, and nobody else may then send one.
- *Seen:* Only "Write to Kai" opens, and nothing follows Done. Ida has left the ranking, and is under
  "Your invitations with no reply" as if she'd been sent one. Nothing says otherwise, though Ann can
  still find Write on the Invited list.

### For the owner to decide

README.md or NOTES.md allows each of these. I tried them, and each could hurt someone.
- **One early check-in stops a night from being called off, so nobody is listed to tell.** Noor is
  checked in at 6:30 PM, and then it rains. Call off is refused with "Give it a sky report with nothing
  ticked instead", but that's refused too until 8 PM, and lists nobody even then. Starting an hour
  later is refused as well. The way out is to untick Noor, which no message mentions. Should a
  night that hasn't started be called off anyway, after asking?
- **From two hours before a night, recording someone checks them in unless the last field is changed.**
  If Ann records Noor from a phone call at 6:30 PM, that night's report meets her wish, and she's
  "Ready to ask" without ever having come. Should that wait for the start, or for "Someone new"?
- **A second name for one target can't be mended.** A greeter adds "Saturn" under "Something else",
  beside "Saturn's rings". Whoever wishes for it isn't ranked for a night that plans the rings. It
  can't be deleted, or corrected to the other name, so each wish has to be edited by hand, and the
  tile stays. Should an organizer be able to merge two targets?
- **README.md's limits on old data are real, and no screen points them out.** After an upgrade from the
  first release, a disabled organizer's old link still made a new organizer. Rosa still counted as
  "Coming" to a night that had been moved, and was on nobody's list. O'Neil and O’Neil, whom that
  release took for two people, were invited to one night by two greeters. Check for each after upgrading.
- **If a disabled greeter's invitation is taken back, nobody can invite that person to that night,** as
  you chose. But the refusal still says "Only Ann can invite them", when she can't sign in.
