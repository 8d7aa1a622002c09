# You Wanted to See Saturn

An astronomy club's newcomer list. It invites people back for the objects that they hoped to see, and waits to suggest joining until they've seen one.

Greeters record each newcomer's wishes. An organizer posts observing nights, and afterward ticks what the clouds allowed. Each night ranks who to invite, drafts a message for the greeter to send, and has a check-in list. The first screen shows who is ready to be asked about joining. There's a red light for use beside the telescopes. The app sends nothing to newcomers itself.

## Starting it

    ADMIN_EMAIL=you@example.com ADMIN_PASSWORD=choose-a-password stet run --watch

Open http://127.0.0.1:8081 and sign in with those, as the first organizer. Add greeters on the Team screen, or let them in there once they've created an account. `stet run` prints the mail that it would send them. The server also starts with no settings, but then has no organizer to let anyone in. Any organizer can demote or disable another.

`stet prove` proves the claims, and `stet test` runs the tests. The tests and `stet run --watch` need Node 22.15 or later.

## What's proved

No mutation can break these, and they're checked on every save as well (src/rules.stet):
- Only an organizer can record what was seen, post or change a night, correct the sky list, or remove a newcomer.
- Only a greeter or an organizer can change anything about a newcomer.
- A person has at most one invitation to a night, and it stays in the name of the greeter who made it. Only they or an organizer can take it back.
- Nobody is invited to a night that's over or called off, or while they've asked not to be contacted.
- Nobody is logged as asked to join before one of their wishes is met, or while they've asked not to be contacted.
- No night is reported before it starts. Nobody is checked in more than two hours early, or at a night that was called off.

These are proved of the functions that decide them:
- A wish counts as met exactly when the person attended a night on which that target was seen (src/people.stet).
- Nobody counts as ready to be asked without a met wish. Anyone who has one, may be contacted and has nothing logged about joining does count as ready.
- Of the people that it's given, the ranking has exactly those who may be contacted, haven't joined and have an unmet wish on the plan. It's in order of those wishes, and a cloudy night wins a tie (src/ranking.stet). Counting cloudy nights, the later tie-breaks and leaving out a night's guests are only tested.
- The check on an invitation accepts every one that the rules above allow. That it's then saved is only tested.

The compiler also checks that only one function can read a newcomer's saved name, contact details and note, and that takes a user who has been let in.

## What's only tested

Everything else, including all that the page shows. The tests open the real page against the real server for several people at once, with races, lost replies, stale screens, crashes and restarts. Others try every route as a waiting account, a greeter and someone who has been disabled, and compare what an outsider is sent with and without a newcomer on the list. That no row refers to a missing one is checked on every save, and isn't proved.

## Finding your way

- NOTES.md has the open questions about the brief, and the rules in full.
- src/ is the server. Start with rows.stet, state.stet and rules.stet, and then wishes.stet, people.stet and ranking.stet. access.stet says who may see what.
- site/ is the page, which starts in site/src/app.stet. share/ has the classic targets and the Moon's phase.
- Wishes and plans are ticked on tiles, and not in the combobox's MultiSelect, so that a newcomer can point at a picture. Only the newcomers are in a data_table. A night's lists and the team are plain lists, since they have no columns to sort by.

## Putting it online
Stet's pages are experimental.

For a hosting service, run `stet release --verify --target x86_64-linux-gnu` and then `stet deploy docker`, which adds a Dockerfile and out/backup. Ship everything in out/, and give it these settings. `stet doc DEPLOY BACKUPS` has the rest.
- HOST=0.0.0.0 serves other machines, and PORT is 8080 by default. HOSTS lists the names that people call it by, separated by commas, such as notes.example.com or a router's nas.lan or nas.fritz.box. The server refuses any other, apart from an address or a local name such as localhost.
- STET_BEHIND_PROXY=https says that a proxy in front of it handles TLS. With no proxy, as on a local network, set it to `none`. Passwords and cookies then travel unencrypted.
- DATA is the folder that it saves in, which has to be on a disk that lasts. After the first start, set DATA_THERE=1, so that it won't start empty if that disk is missing. Back it up with `out/backup --from FOLDER --to NEW_FOLDER`, and never with cp.
- ADMIN_EMAIL and ADMIN_PASSWORD add an organizer. Use an address that's yours, since its mail can reset the password. If no organizer can sign in, a new address adds another.
- SMTP is the mail relay's HOST:PORT, and SMTP_LOGIN is user:password@HOST if it needs a login. MAIL_FROM is the sender's address, and SITE_URL is where a mail's links lead.
