# Notes

## Rules that always hold
Who may see and do what:
- A visitor, or someone with an account who hasn't been let in, sees nothing of the club and changes
  nothing in it. Newcomers have no accounts.
- A greeter sees every newcomer and every night. They record and edit newcomers, add to the sky
  list, and log invitations, replies, attendance and decisions about joining.
- An organizer does all that a greeter does. Only an organizer posts, changes or calls off a night,
  removes a newcomer, corrects the sky list, or lets a greeter in.
- Only an organizer can record what was seen.
- A link stops working once the organizer who sent it is disabled or demoted.

Wishes and joining:
- A wish is met only when the person attended a night on which that target was actually seen.
- Nothing that a greeter saves on a newcomer's form takes away a met wish. Such an edit is refused
  whole, naming the wish, even if it was met while the form was open.
- Nobody is suggested for membership, or logged as asked, until one of their wishes has been met.
- Only someone who is ready to be asked can be logged as asked. So that never replaces "joined", or
  a "not now" that still stands.
- Nobody is checked in, and nothing is recorded as seen, on a night that's still to come or was
  called off.
- No change of plan puts a night's start more than six hours after a check-in there was logged.

Invitations:
- Two greeters never both invite the same person to one night, whatever is taken back in between.
- Once an invitation is taken back, only the greeter who made it can invite that person to that
  night again. Anyone else, even an organizer, is refused and told who can.
- An invitation stays in the name of the greeter who made it. Only they or an organizer can take it
  back.
- An invitation can't be taken back once it has had a reply, even if that has been cleared since.
- No two newcomers share a name, so that nobody is recorded, and then invited, twice.
- No two nights are given the same start and place, so that nobody is invited to a copy as well.
- Nobody is invited to a night that's over or called off.
- Nobody who has asked not to be contacted is invited, or asked to join.
- Typing someone's full name and Enter never checks in or invites anyone else.
- Invitations are ranked by unmet wishes, favoring people who came on a cloudy night.

Telling guests of a change:
- Every guest who needs telling is on their greeter's list and every organizer's, and nobody else is.
- Nobody is logged as told of a change that the teller wasn't shown.
- Only a guest's greeter or an organizer may write to them about a change, log them as told, or undo
  that, whoever pressed Told.
- While a night is on, no reply for another start is counted.
- Told and then Undo, with nothing in between, leaves the guest just as they were on every screen,
  except that they have no Undo.
- Undo only ever takes back the Told that its screen showed, and changes no other invitation.

## Other rules that a user would notice
- A newcomer is recorded with one to five wishes, all from the sky list, and always keeps at least
  one. No two targets share a name.
- A wish that's written down after the night on which they saw it counts as met.
- Met wishes don't count toward the five. An edit that adds a wish is refused if it would leave more
  than five unmet.
- Wishes follow a corrected report or check-in. If that leaves more than five unmet, they all stay,
  and an edit that adds no wish is still accepted.
- The edit form marks each met wish as seen. An organizer can remove one, to correct a slip, after
  confirming. If it was met too late for their page to ask, the save is refused, and the next one asks.
- Names are the same if they differ only in case, in the kind or the number of spaces in a gap, in
  the style of an apostrophe, a quote or a dash, or in invisible characters. Accents count.
- Spaces around a name don't affect its place in any list.
- A cloudy night is one on which nothing was seen, or on which something that the person is still
  waiting for was planned and not seen. A night that was called off, or has no sky report, isn't one.
- Cloudy nights only break ties. Someone with two unmet wishes on a night's plan comes before
  someone with one, whatever the weather was.
- A night's ranking has the people who have an unmet wish on its plan. It leaves out members, and
  whoever is already invited or checked in. After wishes and cloudy nights, someone who has had no
  wish met comes first, then whoever has had more cloudy nights, and then whoever was recorded
  first.
- Someone whose invitation was taken back leaves the Invited list, and is ranked as before. Other
  greeters see "Only Ann can invite them to this night" in place of Invite.
- An invitation's message loses its buttons for sending once its guest has declined contact, or its
  night is over or called off. The draft follows a change of plan. One that the greeter has reworded
  doesn't, and is kept until the page is reloaded.
- A guest has last heard a start, a place, and whether the night is on. At first that's the night as
  it stood when they were invited. A night that has been reported counts as on. Any edit to
  the place's wording, even a corrected spelling, counts as another place.
- They need telling if it's off and they last heard that it's on, or if it's on and they last heard
  that it's off, or another start or place. That ends six hours after the later of the two starts.
- Nobody needs telling who is checked in there, whose invitation was taken back, or who has asked not
  to be contacted. Someone who said "Can't come" needs it only while that reply is out of date.
- A reply is out of date while the night is on and its guest last heard another start, or that it's
  off. It's shown as out of date and counted as "No reply", and counts again if the change is undone.
  Meanwhile no reply can be logged for them, not even a first one or "No reply".
- Telling someone whose reply is out of date sets it to "No reply". Any other telling keeps it.
  Someone who doesn't need telling, such as one who is checked in, keeps a reply that's out of date.
- "Guests to tell" is in order of the earlier of the two starts, then those who said "Coming", even if
  that's out of date, then by name, ignoring case and accents. Nobody on it is also under "Your
  invitations with no reply".
- Told logs that they've heard the night as it now stands, with who told them and when. Writing
  doesn't. It's refused if the start, the place or being on differs from what the screen showed.
  Otherwise it changes nothing for someone who doesn't need telling.
- Told is also refused if they still need telling, but have heard something else since the screen
  showed them.
- Once a guest's row has changed, their next Told is stopped, once. That holds however long ago it
  changed, whatever else was pressed since, and even if the row left the screen and came back
  different, or the greeter went to another screen meanwhile. It lasts until the page is reloaded.
- A row starts afresh once its guest is told. It's no change if the greeter's own Undo only puts back
  what the guest last heard. A Told that's refused because of a change counts as the stop for it.
- Undo takes back a guest's latest Told for that night, without asking. They've then last heard what
  they had before it, and are shown as told by whoever told them before, if anyone did. Whether they
  need telling is worked out as usual.
- If that Told cleared a reply, or gave another start, Undo puts the reply back as it was before it,
  in place of any that was logged since. Otherwise it leaves the reply alone.
- Undo goes back one step, and then there's none for that guest until they're told again. A Told that
  changed nothing offers none.
- Undo is refused, saying why, if that Told has been undone or followed by another. If another comes
  while its row is on the Invited list, the next press of Undo is stopped, once.
- On the Invited list, Undo is beside "Told by Ann". On the first screen, Told shows "Rosa is logged
  as told", with Undo, unless it changed nothing. That line stays until someone undoes that Told,
  Told is pressed there again, or the screen is left.
- A message about a change asks "Can you come?" only if the reply will start afresh. If the night is
  on and over, it says instead that it has already been held.
- That message loses its buttons for sending once its guest no longer needs telling. A reworded one
  is kept until the page is reloaded or the guest is told, and comes back if that's undone.
- A reworded message of either kind warns, giving the night as it now stands, unless the night stood
  just so at every one of its edits. That goes by the start, the place, and whether it's on, off or
  already held. So correcting the words after a change doesn't end the warning.
- On the Invited list, Write drafts the change for a guest who needs telling, in place of the
  invitation. A called-off night opens on that list.
- The question before calling off a night says how many guests will then need telling.
- Finding someone by name offers up to 20 matches: the exact name, then those that start with what
  was typed, and then the rest. The exact name is any that counts as the same.
- Whoever is already there keeps their place among the matches, marked "Already checked in" or
  "Already invited". Picking them changes nothing, and says so. For inviting, that includes someone
  who is checked in and wasn't invited.
- Enter in that field, while it's empty, picks nobody unless the greeter has moved to a name.
- Check-in opens two hours before a night starts, and never closes, so that it can be caught up on.
- The form for a newcomer offers to check them in, and starts on the night that's on, if any. That's
  the last to have begun of those under way, or else the next whose check-in is open. Once the form
  is being filled in, only the greeter changes it.
- A night can be reported once it has started. It's over when it's reported, or six hours after its
  start.
- A report may include targets that weren't planned, and can be corrected. Wishes follow the
  correction, but someone who has already been asked to join stays asked.
- A night may be posted, or moved, up to two years back or ahead. Its time is shown in the device's
  time zone.
- Posting or changing a night to another's start and place is refused, saying that it's already
  posted, even if that one is called off. For this, places are compared as names are. Copies that an
  earlier release saved stay, and can still be edited, moved apart or called off.
- Moving a night doesn't free its invitations. Someone who couldn't come on the old date stays on
  the Invited list, and isn't ranked again for the new one.
- Changing a night's plan leaves it called off, or keeps its report. Putting a night back on does
  nothing unless it's called off.
- A night that has a report can't be called off, or moved into the future.
- A night that someone is checked in at can't be called off. It can be delayed a little: a new start
  may be up to two hours from now, and up to six hours after the first check-in there was logged.
  Any later is refused with "People came to this night. Post a new night instead."
- Someone may join before a wish is met, if it's their own idea. It's the asking that waits.
- Of those who are ready to be asked, whoever last had a wish met is listed first.
- Someone who says "not now" to joining is still invited back for their wishes, and is ready to be
  asked again once another is met on a later night.
- Any greeter can "Clear" what's logged about joining. It asks first, and says what it will erase. It
  doesn't bring back an earlier answer, so the person may then be asked.
- A night or a target can't be deleted. A night that was posted by mistake is changed or called off.
- Removing a newcomer also removes their invitations and attendance. Their details can stay in the
  server's files for a day or two, and stay in any backup.
- Any greeter can log a reply, and the last one to reach the server stands. But it's refused if the
  guest has been told of another start since the screen showed them, as it would be for the old one.
  If that happens while their row is on the screen, the next press is stopped, once.
- With the red light on, every notice is red, and so is the screen for signing in again.
- Anyone may create an account, and wait to be let in. It can be disabled, but not removed.
- The Team screen asks before it promotes someone to organizer, or enables them again.
- Disabling or demoting an organizer withdraws each unused link that they were the last to send.
  Enabling or promoting them again brings none back. People who have already used their link stay.
