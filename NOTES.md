# Notes

## Rules that always hold
Who may see and do what:
- A visitor, or someone with an account who hasn't been let in, sees nothing of the club and changes
  nothing in it. Newcomers have no accounts.
- A greeter sees every newcomer and every night. They record and edit newcomers, add to the sky
  list, and log invitations, replies, attendance and decisions about joining.
- An organizer does all that a greeter does. Only an organizer records what was seen, posts, changes
  or calls off a night, removes a newcomer, corrects the sky list, or lets a greeter in.
- An unused link stops working once the organizer who last sent it is disabled or demoted. Enabling
  or promoting them again doesn't bring it back. People who have already used their link stay.

Wishes and joining:
- A wish is met only when the person attended a night on which that target was actually seen.
- Nothing that a greeter saves on a newcomer's form takes away a met wish. Such an edit is refused
  whole, naming the wish, even if it was met while the form was open.
- Nobody is suggested for membership, or logged as asked, unless they're ready, which takes a met
  wish. So "asked" never replaces "joined", or a "not now" that still stands.
- Nobody who has asked not to be contacted is invited, or asked to join.

Nights:
- Nobody is checked in, and nothing is recorded as seen, on a night that's still to come or was
  called off. So a night that has a report can't be called off, or moved into the future.
- A night that someone is checked in at can't be called off, and can only be delayed a little. A new
  start may be up to two hours from now, and up to six hours after the first check-in there was
  logged. Any later is refused with "People came to this night. Post a new night instead."
- No two nights are given the same start and place, even if one is called off, so that nobody is
  invited to a copy as well. The refusal says that it's already posted.

Invitations:
- Two greeters never both invite the same person to one night, whatever is taken back or moved in
  between. An invitation stays in the name of the greeter who made it.
- Only that greeter or an organizer can take it back, and nobody can once it has had a reply, even
  one that has been cleared since. Afterward only that greeter can invite that person to that night.
  Anyone else, even an organizer, is refused and told who can.
- No two newcomers share a name, so that nobody is recorded, and then invited, twice.
- Nobody is invited to a night that's over or called off.
- Typing someone's full name and Enter never checks in or invites anyone else.
- Invitations are ranked by unmet wishes, favoring people who came on a cloudy night.

Telling guests of a change:
- Every guest who needs telling is on their greeter's list and every organizer's, and nobody else is.
- Nobody is logged as told of a change that the teller wasn't shown.
- Only a guest's greeter or an organizer may write to them about a change, log them as told, or undo
  that, whoever pressed Told.
- While a night is on, no reply for another start is counted.
- Told and then Undo, with nothing in between, leaves the guest just as they were on every screen,
  except that they have no Undo.
- Undo only ever takes back the Told that its screen showed, and changes no other invitation. It's
  refused, saying why, if that Told has been undone or followed by another.

## Other rules that a user would notice
Wishes:
- A newcomer is recorded with one to five wishes, all from the sky list, and always keeps at least
  one. Met wishes don't count toward the five, and an edit that adds a wish is refused if it would
  leave more than five unmet.
- Wishes follow a corrected report or check-in. If that leaves more than five unmet, they all stay.
  Someone who has already been asked to join stays asked.
- The edit form marks each met wish as seen. An organizer can remove one, to correct a slip, after
  confirming. If it was met too late for their page to ask, the save is refused, and the next one asks.

Joining:
- Someone who says "not now" is still invited back for their wishes, and is ready to be asked again
  once another is met on a later night. Of those who are ready, whoever last had a wish met is first.
- Any greeter can "Clear" what's logged about joining. It asks first, and says what it will erase. It
  doesn't bring back an earlier answer, so the person may then be asked.

Names:
- The names of newcomers, targets and places are the same if they differ only in case, in the kind
  or the number of spaces in a gap, in the style of an apostrophe, a quote or a dash, or in invisible
  characters. Accents count. Spaces around a name don't affect its place in any list.
- Finding someone by name offers up to 20 matches: the same name, then those that start with what
  was typed, and then the rest. In an empty field, Enter picks nobody unless the greeter has moved to
  a name.
- Whoever is already there keeps their place among the matches, marked "Already checked in" or
  "Already invited". Picking them changes nothing, and says so. For inviting, that includes someone
  who is checked in and wasn't invited.

Nights and check-in:
- A night may be posted, or moved, up to two years back or ahead. Its time is shown in the device's
  time zone. Changing its plan leaves it called off, or keeps its report. Putting it back on does
  nothing unless it's called off.
- A night can be reported once it has started, and the report may include targets that weren't
  planned. It's over when it's reported, or six hours after its start. One that's called off
  stays under "Coming up" until those six hours are up, and needs no report.
- Check-in opens two hours before a night starts, and never closes, so that it can be caught up on.
- The form for a newcomer checks them in, by default, at the last night to have begun of those under
  way, or else the next whose check-in is open. Once the form is being filled in, only the greeter
  changes that.

Who to invite:
- A night's ranking has the people who have an unmet wish on its plan. It leaves out members, and
  whoever is already invited or checked in. Whoever has most of those wishes is first. Ties go to
  someone who came on a cloudy night, then to someone who has had no wish met, then to whoever has
  had more cloudy nights, and then to whoever was recorded first.
- A cloudy night is one on which nothing was seen, or on which something that the person is still
  waiting for was planned and not seen. A night that was called off, or has no sky report, isn't one.
- Someone whose invitation was taken back leaves the Invited list for the ranking. There, other
  greeters see "Only Ann can invite them to this night" in place of Invite.

Who needs telling:
- A guest has last heard a start, a place, and whether the night is on. At first that's the night as
  it stood when they were invited. A night that has been reported counts as on. Any edit to the
  place's wording, even a corrected spelling, counts as another place.
- They need telling if it's off and they last heard that it's on, or if it's on and they last heard
  that it's off, or another start or place. That ends six hours after the later of the two starts.
- Nobody needs telling who is checked in there, whose invitation was taken back, or who has asked not
  to be contacted. Someone who said "Can't come" needs it only while that reply is out of date.
- "Guests to tell" is in order of the earlier of the two starts, then those who said "Coming", even if
  that's out of date, then by name, ignoring case and accents. Nobody on it is also under "Your
  invitations with no reply".
- The question before calling off a night says how many guests will then need telling. A called-off
  night opens on its Invited list.

Replies:
- Any greeter can log a reply, and the last one to reach the server stands. But it's refused if the
  guest has been told of another start since the screen showed them, as it would be for the old one.
- A reply is out of date while the night is on and its guest last heard another start, or that it's
  off. It's shown as out of date and counted as "No reply", and counts again if the change is undone.
  Meanwhile no reply can be logged for them, not even a first one or "No reply".
- Telling someone whose reply is out of date sets it to "No reply". Any other telling keeps it.
  Someone who doesn't need telling, such as one who is checked in, keeps a reply that's out of date.

Told and Undo:
- Told logs that a guest has heard the night as it now stands, with who told them and when. Writing
  doesn't. It's refused if the start, the place or being on differs from what the screen showed, or
  if they still need telling but have heard something else since. Otherwise it changes nothing for
  someone who doesn't need telling, and then offers no Undo.
- Undo takes back a guest's latest Told for that night, without asking. They've then last heard what
  they had before it, and are shown as told by whoever told them before, if anyone did. There's no
  further Undo for them until they're told again.
- If that Told cleared a reply, or gave another start, Undo puts the reply back as it was before it,
  in place of any that was logged since. Otherwise it leaves the reply alone.
- On the Invited list, Undo is beside "Told by Ann". On the first screen, Told shows "Rosa is logged
  as told", with Undo. That line stays until someone undoes that Told, Told is pressed there again,
  or the screen is left.
- Once a guest's row has changed, the next press that goes by it is stopped, once. That holds however
  long ago it changed, and whatever else was pressed since. The server's refusing a press because of
  a change counts as the stop for it.
  - Told is stopped by a change to the night, or by someone else's Undo. That holds even if the row
    left the screen and came back different, or the greeter went to another screen meanwhile. It
    lasts until the guest is told, or the page is reloaded.
  - Undo on the Invited list is stopped by another Told, and a reply by the guest's having heard
    another start. Only a change that comes while the row is on the screen counts, and the row starts
    afresh after the greeter's own Told or Undo there.

Messages:
- A draft follows a change of plan. A message loses its buttons for sending once its guest has
  declined contact. An invitation also loses them once its night is over or called off, and a message
  about a change once its guest no longer needs telling.
- On the Invited list, Write drafts the change for a guest who needs telling, in place of the
  invitation. That asks "Can you come?" only if the reply will start afresh. If the night is on and
  over, it says instead that it has already been held.
- A message that the greeter has reworded doesn't follow the night, and is kept until the page is
  reloaded. One about a change also goes once its guest is told, and comes back if that's undone.
- A reworded message warns, giving the night as it now stands, unless the night stood just so at
  every one of its edits. That goes by the start, the place, and whether it's on, off or already
  held. So correcting the words after a change doesn't end the warning.

Removing things:
- A night, a target or an account can't be deleted. A night that was posted by mistake is changed or
  called off, and an account is disabled.
- Removing a newcomer also removes their invitations and attendance. Their details can stay in the
  server's files for a day or two, and stay in any backup.

The Team screen and the red light:
- The Team screen asks before it promotes someone to organizer, or enables them again.
- With the red light on, every notice is red, and so is the screen for signing in again.
