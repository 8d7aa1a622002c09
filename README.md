# You Wanted to See Saturn

This is a web app for an astronomy club's newcomer list. It helps the club invite people back for the objects that they hoped to see, and waits to suggest joining until they've seen one.

Greeters record each newcomer's wishes. An organizer posts observing nights, and afterward ticks what the clouds allowed. Each night ranks who to invite, drafts a message for the greeter to send, and has a check-in list. The first screen shows which guests need telling that their night has moved or is off, and who is ready to be asked about joining. A red light dims the screen for use beside the telescopes. The app sends nothing to newcomers itself.

## Trying it

These steps take an empty club to someone who is ready to ask. Start the app from this folder, with Node 22.15 or later installed:

    ADMIN_EMAIL=you@example.com ADMIN_PASSWORD=choose-a-password stet run --watch

1. Open http://127.0.0.1:8081, and sign in with that address and password. You're the first organizer, and can do all that a greeter does.
2. Press **Record a newcomer**. Enter the name Rosa, tick **Saturn's rings**, and press **Save newcomer**. She's marked "Still hoping".
3. Go to **Nights**, and press **Post a night**. Have it start an hour ago, so that you needn't wait for it. Enter the place Hilltop, tick **Saturn's rings**, and press **Post night**.
4. Open the tab **To invite (1)**, and press **Invite** beside Rosa. The app drafts a message for you to send her. Press **Done**.
5. Open the tab **Check-in (0)**, and tick **Came** beside Rosa.
6. Press **Record what was seen**, tick **Saturn's rings**, and press **Save sky report**.
7. Go to **Home**. "Ready to ask" is now 1, and Rosa is under "Ready to be asked about joining".

From there, a greeter logs that she was asked, and what she decided. Only the asking waits for a wish, so someone whose own idea it is can be logged as joining at any time.

Add greeters on the **Team** screen, which mails each a link. `stet run` prints that mail and doesn't send it. Anyone may also create an account, and then waits for an organizer to let them in there. Any organizer can demote or disable another.

## Everyday limits

- On a slow network, two quick Invites open only the second message. Both are logged, so press Write for the first person on the Invited list.
- Once an invitation is taken back, only its greeter can invite that person to that night, so nobody can if that greeter has been disabled. The person can still be checked in, and invited to other nights. Someone who is removed and recorded again counts as a new person.
- A guest whose invitation was taken back is never listed to tell. If its message was sent, tell them of any change yourself.
- Undo drops a newer reply if its Told gave another start, or cleared a reply. If that wasn't meant, press Told again and log the reply again.
- Only the open page knows that a guest's row has changed, or that a message was reworded. After a reload, Told isn't stopped for an earlier change, so read the row before you press it.
- From two hours before a night, the form for a newcomer checks them in by default. For someone who isn't there, choose "No night" under "Check them in at".
- An early check-in blocks calling off the night. Untick "Came" for everyone on its Check-in tab, and then call it off.
- Unticking "Came" doesn't ask first, and undoes any wish that the night met. Tick it again, or use "Check someone in" if the row has gone.
- Finding by name doesn't offer someone who hasn't reached that phone yet, because they were recorded a moment ago or while the signal was down. Enter then picks the first name that is offered, so look at it first.
- The limit on delaying a night goes by when its check-ins were logged, and not by when people came. If Friday's are all caught up on late on Saturday, the night can still be moved to Saturday, and its report would meet their wishes. Post a new night instead.
- Nights that start a minute apart, or whose places are spelled differently, count as two, and a greeter can invite someone to each. Call one off.
- Two names for one target can't be merged, and a wish for one isn't met by the other. Edit each newcomer's wishes to use the same name, and tick both in reports until then.

## After an upgrade

None of this affects a new club. Each line applies to data that was saved before the commit that it names.

- Before 8082dc9, nothing was saved of an invitation that was taken back, so another greeter can still invite that person to that night.
- Before d811a50, a link's sender wasn't saved, so the link outlasts their being disabled or demoted. Withdraw it on the Team screen, or send it again.
- Before 9b6267e, what a guest had heard wasn't saved, so they count as having heard their night as it stood at the upgrade. If it had already been moved or called off, nobody is listed for that and the old replies still count. Tell those guests by hand.
- Before 7adf518, what a Told replaced wasn't saved, so it can't be undone.
- Before aca6cd1, a night could be posted twice. Both copies stay and can still be edited, so move one or call it off.

Going back to a release from before 9b6267e or 7adf518 takes a backup from before that upgrade.

## What's proved

`stet prove` proves the claims below. They're about the server, and go by what greeters have logged, since the app can't know what a guest was really sent or told. They take Stet's store, sign-in and each account's role on trust, and say nothing of a call that panics.

**SPEC.md's three rules are proved.**
1. A wish is met exactly when the person attended a night on which that target was seen, even if the wish was written down afterward (src/people.stet). That's proved for the list of newcomers, a newcomer's own screen, who to ask and who to invite. On a night's Invited and Check-in lists it's only tested.
2. Only an organizer can record what was seen, and a report saves just the targets that were ticked, on that night alone.
3. Two greeters can't both invite the same person to one night, whatever is taken back, for as long as that newcomer is on the list.

**No change can break the club's rules in src/state.stet,** even one made by code that's added later. They're checked on every save as well, and don't vouch for rows that an earlier release saved. Besides who can record what was seen, and who can invite, the main ones are these:
- Only a greeter or an organizer can change anything about a newcomer. Only an organizer can post or change a night, correct the sky list, remove a newcomer, or take a met wish off someone's list. A greeter can still undo the check-in that met it.
- Nobody is logged as asked to join unless they're ready, and nobody is invited to a night that's over or called off, or after asking not to be contacted.
- No night is reported before it starts, nobody is checked in over two hours early, and neither happens at a night that's called off. No night is moved to start over six hours after a check-in there was logged.
- An invitation can only be taken back by its greeter or an organizer, and not once it has had a reply.
- What a guest last heard, and a reply that's out of date, are only changed by Told or Undo, from their greeter or an organizer.
- No two newcomers or targets are given the same name, and no two nights the same start and place. Which names count as the same is only tested.
- No row refers to a newcomer, a night or a target that's missing.

**The main lists have the right people on them.** That a greeter gets an answer at all is only tested, as are names, contact details and totals.
- A night's list of who to invite has exactly those who have an unmet wish on its plan, may be contacted, and aren't yet members or its guests (src/guests.stet). They're ranked by those wishes, and then by having come on a cloudy night. Counting those nights, for a later tie-break, is only tested.
- A night's guests are exactly those who were invited or came, and no reply that's out of date is counted.
- The list of who to ask has exactly those who are ready (src/overview.stet).
- "Guests to tell" has exactly those who need telling and are that user's to tell (src/telling/). Its order, and that nobody is listed twice, are only tested.

**Most actions save what was asked,** whenever they're accepted.
- That's proved of a newcomer's wishes and consent, removing a newcomer, a night's plan, putting a night back on, an invitation, a reply, a check-in and a decision about joining. It's only tested of a newcomer's name, contact details and note, calling off, withdrawing a report, taking back an invitation and editing the sky list.
- A valid invitation, check-in or Undo is always accepted, and so is a valid Told for a guest who needs telling. For the other actions, that's only tested.
- Nobody is logged as told of a change other than the one that the page sent. Told and then Undo, with nothing in between, leaves the guest as they were, and neither changes anything else in the club.

**An account that hasn't been let in learns nothing about the club** from the requests that src/privacy.stet lists, since each refuses it in the same way whatever is saved. That doesn't cover timing, the Team screen, or visitors who aren't signed in.

## What's only tested

Everything else is only tested, including all that the page shows and sends, and when it asks first or stops a press. Two rules about accounts aren't proved, but are checked on every save. Only an organizer can set someone else's name, and no unused link outlasts its sender's being an organizer.

`stet test` runs the tests, and `--scripts` adds those that start the app in Chromium and check the red light's pixels.
- Scenes open the real page against the real server for several people at once, with races, lost replies, stale screens, crashes and restarts. Each race is only tried in about ten orders.
- src/model_scenes.tests takes random steps on the server and on a plain model of the rules, and compares them after each one. Stops, reworded messages, links and names have random tests of their own.
- src/state.tests breaks each rule on purpose, since a rule that allowed too much would still be proved.
- src/access.tests tries every route as a waiting account, a greeter and someone who has been disabled.

## Finding your way

- NOTES.md has the rules that must always hold, and the finer ones that this page leaves out.
- The server is in src/. Start with rows.stet, state.stet and rules.stet, and then read wishes.stet, people.stet, ranking.stet and telling.stet. access.stet says who may see what.
- The tests are beside the server's code, filed by subject, and src/helpers/ has what they share.
- The page is in site/, and starts in site/src/app.stet. share/ has what both sides need, such as how names are compared.
- Wishes and plans are ticked on tiles, and not in the combobox's MultiSelect, so that a newcomer can point at a picture. Only the newcomers are in a data_table. A night's lists, the guests to tell and the team are plain lists, since they have no columns to sort by. "Rosa is logged as told" isn't a toast, since one goes as soon as its button is pressed, even if the Undo then fails.

## Putting it online
Stet's pages are experimental.

For a hosting service, run `stet release --verify --target x86_64-linux-gnu` and then `stet deploy docker`, which adds a Dockerfile and out/backup. Ship everything in out/, and give it these settings. `stet doc DEPLOY BACKUPS` has the rest.
- HOST=0.0.0.0 serves other machines, and PORT is 8080 by default. HOSTS lists the names that people call it by, separated by commas, such as notes.example.com or a router's nas.lan or nas.fritz.box. The server refuses any other, apart from an address or a local name such as localhost.
- STET_BEHIND_PROXY=https says that a proxy in front of it handles TLS. With no proxy, as on a local network, set it to `none`. Passwords and cookies then travel unencrypted.
- DATA is the folder that it saves in, which has to be on a disk that lasts. After the first start, set DATA_THERE=1, so that it won't start empty if that disk is missing. Back it up with `out/backup --from FOLDER --to NEW_FOLDER`, and never with cp.
- ADMIN_EMAIL and ADMIN_PASSWORD add an organizer. Use an address that's yours, since its mail can reset the password. Without them, a new server has nobody to let anyone in. If no organizer can sign in, a new address adds another.
- SMTP is the mail relay's HOST:PORT, and SMTP_LOGIN is user:password@HOST if it needs a login. MAIL_FROM is the sender's address, and SITE_URL is where a mail's links lead.
