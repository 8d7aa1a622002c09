# You Wanted to See Saturn

An astronomy club's newcomer list. It invites people back for the objects that they hoped to see, and waits to suggest joining until they've seen one.

Greeters record each newcomer's wishes. An organizer posts observing nights, and afterward ticks what the clouds allowed. Each night ranks who to invite, drafts a message for the greeter to send, and has a check-in list. The first screen shows which guests need telling that their night has moved or is off, and who is ready to be asked about joining. There's a red light for use beside the telescopes. The app sends nothing to newcomers itself.

## Starting it

    ADMIN_EMAIL=you@example.com ADMIN_PASSWORD=choose-a-password stet run --watch

Open http://127.0.0.1:8081 and sign in with those, as the first organizer. Add greeters on the Team screen, or let them in there once they've created an account. `stet run` prints the mail that it would send them. The server also starts with no settings, but then has no organizer to let anyone in. Any organizer can demote or disable another.

`stet prove` proves the claims, and `stet test` runs the tests. The tests and `stet run --watch` need Node 22.15 or later.

## Limits to know of

- A night can't be moved to more than six hours after a check-in there was logged. That goes by when it was logged, and not by when the person came. So if Friday's check-ins are all caught up on late on Saturday, the night can still be moved to Saturday, and its report would then meet their wishes. Post a new night instead.
- A night that an earlier release saved twice stays as two, and two greeters can each invite someone to their own copy. Call one off. Nights that are a minute apart, or whose places are spelled differently, count as two nights too.
- Finding by name goes by the newcomers that have reached that phone. Someone whom another greeter recorded a moment ago, or while the signal was down, isn't offered yet, and Enter picks the first name that is.
- Only the open page knows that a guest's row has changed, or that a message was reworded. After a reload, Told isn't stopped for a change from before it.
- An invitation from before the release that added "Guests to tell" counts as having heard its night as that stood at the upgrade. So if a night was moved or called off earlier, nobody is listed for that, and its old replies still count. Tell those guests by hand. Going back to an earlier release takes a backup from before the upgrade.
- A Told from before the release that added Undo can't be undone, since what it replaced wasn't saved. Going back from that release takes a backup too.
- Undo goes back one step. If its Told gave another start, or cleared a reply, Undo drops any reply that has been logged since.
- Once an invitation is taken back, only the greeter who made it can invite that person to that night. That holds even if the greeter has since been disabled, when nobody can. The person can still be checked in, and invited to other nights.
- That doesn't cover an invitation that was taken back before the release of January 2027, since nothing was saved of it. Nor does it cover someone who is removed and recorded again, who is a new person to the app.
- Disabling or demoting an organizer withdraws each unused link that they were the last to send. People who have already used their link stay. So do links that were sent before the release of January 2027, since their senders weren't saved. Look for both on the Team screen, where a link that's sent again does get a sender.

## What's proved

These gaps apply to all of it:
- The proofs are about the server. What the page shows, when it asks first, and that it sends what was typed or shown, are only tested.
- They go by what greeters have logged. The app can't know what a guest was really sent or told.
- They take Stet's store and sign-in on trust, and say nothing of a call that panics. They take each account's role as given: that only an organizer can give one is only tested.

**No change can break these rules,** even one made by code that's added later. They're checked on every save as well (src/rules.stet). They don't vouch for rows that an earlier release saved.
- Only an organizer can record what was seen, post or change a night, correct the sky list, or remove a newcomer.
- Only a greeter or an organizer can change anything about a newcomer.
- Only an organizer can take a met wish off someone's list. A greeter can still undo the check-in that met it, and then remove it.
- Nobody is recorded with more than five wishes, and no edit that adds one leaves more than five unmet. Everyone has at least one.
- A person has at most one invitation to a night, and it stays in the name of the greeter who made it. Only they or an organizer can take it back, and nobody can once it has had a reply, even one that was cleared since. It still goes if its newcomer is removed.
- Once a greeter has invited someone to a night, nobody else can, whatever is taken back, for as long as that newcomer is on the list.
- A new guest counts as having heard the night as it stands. Only Told or Undo changes that, and only when pressed by their greeter or an organizer.
- Told logs the night as it then stands, with who pressed it and when.
- Undo puts back what the guest had heard before their latest Told, and who had told them. It goes back one step only.
- If that Told cleared a reply or gave another start, Undo puts the earlier reply back, and any newer one is lost. Otherwise it leaves the reply alone.
- A reply that's out of date can only be changed by Undo, or by Told, which sets it to "No reply".
- No two newcomers are given the same name, and nor are two targets. Which names count as the same is only tested (share/names.stet).
- No two nights are given the same start and place, even if one is called off. Places are compared as names are, so which count as the same is only tested.
- Nobody is invited to a night that's over or called off, or while they've asked not to be contacted.
- Nobody is logged as asked to join unless they're ready. That means that they may be contacted, and either have a met wish and nothing logged about joining, or first saw a wish on a night that began after they said "not now".
- No night is reported before it starts or while it's called off, and none is called off while it has a report. Nobody is checked in more than two hours early, or at a night that was called off.
- No night is posted, or moved, more than two years away.
- No night is moved to start more than six hours after a check-in there was logged. A check-in keeps the time at which it was logged, unless it's unticked.
- No row refers to a newcomer, a night or a target that's missing (src/invariants.stet). This one is also checked on all of the rows, at the first start of a release that changes it.

**The lists that the server sends are right in these ways.** That a greeter gets an answer at all is only tested. So is whatever isn't named here, such as names, contact details, totals, and what a drafted message says.
- A wish is marked as met exactly when the person attended a night on which that target was seen, and has the date of the first such night (src/people.stet). That's proved for the list of newcomers, a newcomer's own screen, who to ask and who to invite. On a night's Invited and Check-in lists it's only tested.
- The list of newcomers leaves nobody out.
- A night's guests are exactly those who were invited or came. The server is right about who came, and which invitations are the greeter's own (src/guests.stet).
- A guest's reply counts as "No reply" if it's out of date, and otherwise as what they said. Marking it as out of date is only tested.
- The Invited list offers Undo to just a guest's greeter and the organizers, for the latest Told, until that's undone. Who it shows as having told them, and who it offers Write and Told to, are only tested.
- "Guests to tell" has exactly those who need telling: a greeter's own, or everyone's for an organizer (src/telling.stet). The Invited list marks exactly those who need telling about its night. Both are right about what each guest last heard, and what's true now. Their order, and that nobody is listed twice, are only tested.
- So a guest is listed to tell if they're logged as "Coming" to a night that they think is still ahead, and it has since been moved or called off. That leaves out anyone who is checked in, or has asked not to be contacted.
- The list of who to ask about joining has everyone who is ready, once each, and nobody else (src/overview.stet). Whoever last had a wish met is first.
- A night's list of who to invite has exactly those who may be contacted, haven't joined, aren't yet invited or checked in, and have an unmet wish on its plan, once each. Whoever has most of those wishes is first, and having come on a cloudy night wins a tie.
- The sorting follows NOTES.md's later tie-breaks too (src/ranking.stet). One of them is how many cloudy nights someone has had, and counting those is only tested.

**These actions save what was asked,** whenever they're accepted. Unless a line says so, it's only tested that a valid one is accepted, and that it changes nothing else.
- Recording or editing a newcomer saves their wishes, and whether they may be contacted. Recording one at a night checks them in. Saving their name, contact details and note is only tested.
- An edit removes a met wish only if it says that this was confirmed.
- Removing a newcomer removes them, and leaves everyone else's attendance and invitations alone.
- Every invitation that the rules above allow is accepted, and saved in its greeter's name. Every check-in that they allow is accepted and saved too.
- Logging a reply saves it. It's refused unless the guest last heard the start that the screen showed.
- For a guest who needs telling, Told is accepted exactly when it's from their greeter or an organizer, and the screen was right about what they last heard and how the night stands. It saves that they've heard just that, and clears their reply only if that was out of date. For anyone else it changes nothing.
- Told gives an Undo exactly when it changed something.
- Undo is accepted exactly when it's from the guest's greeter or an organizer, and names that guest's latest Told, which hasn't been undone. That no two Tolds get the same id is only tested.
- Told and Undo change that one invitation, and nothing else in the club.
- Told and then Undo, with nothing in between, leaves a guest as they were: what they last heard, who told them and when, their reply, and whether they've ever replied.
- Logging a decision about joining saves it, with who logged it and when.
- Posting or changing a night saves its plan, and a change never puts a night back on or touches its report.
- A report saves just the targets that were ticked, on that night alone. Putting a night back on changes nothing unless it was called off.

What's saved by calling off, withdrawing a report, taking back an invitation and editing the sky list is only tested.

**An account that hasn't been let in learns nothing about the club.** Every request about newcomers, nights or targets refuses it, in the same way whatever is saved (src/privacy.stet). That file lists the requests by hand, so a new one is only tested until it's added. It doesn't cover timing, the Team screen, or visitors who aren't signed in.

The compiler also checks that a newcomer's saved name, contact details and note are read in only two places: one function that takes a user who has been let in, and the rules, which compare names.

## What's only checked as it runs

That only an organizer can set someone else's name is checked on every save, and isn't proved. The same goes for no unused link being left from an organizer who is disabled or demoted. That sending a link saves its sender, and that a withdrawn link is refused, are only tested.

## What's only tested

Everything else, including all that the page shows.
- Scenes open the real page against the real server for several people at once, with races, lost replies, stale screens, crashes and restarts. Each race is only tried in about ten orders.
- src/model_scenes.tests takes random steps on the server and on a plain model of NOTES.md. After each, it compares what was accepted, each person's wishes, stage and cloudy nights, each night's lists, who needs telling, and what can be undone.
- src/rows.tests upgrades a night that an earlier release saved, and checks what its guests have heard.
- src/team.tests sends, uses and withdraws links at random, while their senders are demoted, disabled and restored, and then tries every link.
- share/names.tests types generated names as different keyboards would, and expects each to count as the same name.
- src/finding.tests and site/src/person_finder.tests type names that are inside one another, as different keyboards would, and expect Enter to pick nobody else.
- src/rewording.tests edits both kinds of message between random changes of plan, and reads the warning after each.
- src/stopping.tests takes random moves, waits and presses on both screens that have Told, and checks exactly when it's stopped.
- test/red_light.mjs checks the pixels of each kind of notice and dialog under the red light. It runs with `stet test --scripts`.
- src/state.tests breaks each rule on purpose, since a rule that allowed too much would still be proved.
- src/access.tests tries every route as a waiting account, a greeter and someone who has been disabled. It also compares what an outsider is sent with and without a newcomer, or an invitation.

## Finding your way

- NOTES.md has the rules in full.
- src/ is the server. Start with rows.stet, state.stet and rules.stet, and then wishes.stet, people.stet, ranking.stet and telling.stet. access.stet says who may see what.
- site/ is the page, which starts in site/src/app.stet. share/ has the classic targets, the Moon's phase, and how names are compared.
- Wishes and plans are ticked on tiles, and not in the combobox's MultiSelect, so that a newcomer can point at a picture. Only the newcomers are in a data_table. A night's lists, the guests to tell and the team are plain lists, since they have no columns to sort by. "Rosa is logged as told" isn't a toast, since one goes as soon as its button is pressed, even if the Undo then fails.

## Putting it online
Stet's pages are experimental.

For a hosting service, run `stet release --verify --target x86_64-linux-gnu` and then `stet deploy docker`, which adds a Dockerfile and out/backup. Ship everything in out/, and give it these settings. `stet doc DEPLOY BACKUPS` has the rest.
- HOST=0.0.0.0 serves other machines, and PORT is 8080 by default. HOSTS lists the names that people call it by, separated by commas, such as notes.example.com or a router's nas.lan or nas.fritz.box. The server refuses any other, apart from an address or a local name such as localhost.
- STET_BEHIND_PROXY=https says that a proxy in front of it handles TLS. With no proxy, as on a local network, set it to `none`. Passwords and cookies then travel unencrypted.
- DATA is the folder that it saves in, which has to be on a disk that lasts. After the first start, set DATA_THERE=1, so that it won't start empty if that disk is missing. Back it up with `out/backup --from FOLDER --to NEW_FOLDER`, and never with cp.
- ADMIN_EMAIL and ADMIN_PASSWORD add an organizer. Use an address that's yours, since its mail can reset the password. If no organizer can sign in, a new address adds another.
- SMTP is the mail relay's HOST:PORT, and SMTP_LOGIN is user:password@HOST if it needs a login. MAIL_FROM is the sender's address, and SITE_URL is where a mail's links lead.
