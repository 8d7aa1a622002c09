@import "stet/look";

/* Saturn's gold on a night sky. The page is always dark, since it's often used beside a telescope. */
@palette { color: #e9b85c; gray: cool }

:root {
  --radius: 10px;
  --font-heading: "Iowan Old Style", "Palatino Linotype", Palatino, Georgia, serif;
}

@media screen {
  :root {
    --background: #0d1224;
    --sidebar: #090d1b;
    --card: #141b33;
    --popover: #19213d;
    --muted: #1a2240;
    --secondary: #212a4b;
    --accent: #283259;
    --border: #273052;
  }
}

h1 { font-size: 1.9rem; font-weight: 600 }
h2 { font: 600 1.35rem var(--font-heading) }
main section { border-top: 0; padding-top: 0 }
.brand { --art: 2.4rem; font-family: var(--font-heading); line-height: 1.15; white-space: normal }
.me { display: flex; min-width: 0; align-items: center; gap: .5rem; color: inherit; text-decoration: none }

/* Dialogs, popovers and backdrops are drawn above the page, where its filter doesn't reach. The
   notices are a popover that Stet puts after the layout, or else in an open dialog. */
:root:has(.red-light), .red-light :is(dialog, [popover]), .red-light ~ [popover], .red-light ::backdrop {
  filter: grayscale(1) brightness(.45) sepia(1) hue-rotate(-50deg) saturate(9);
}

/* Their usual white would only become a bright red. */
.red-light #notices, .red-light ~ #notices { outline: 1px solid var(--input); background: var(--popover); color: var(--foreground) }

/* Signing in */
.doorway { display: grid; gap: 1.5rem; width: min(100% - 2rem, 25rem); margin: 8vh auto 2rem }
.doorway > hgroup { --art: 6rem; display: grid; justify-items: center; gap: .5rem; text-align: center }
.sign-in { width: 100%; max-width: 25rem; margin-inline: auto }
.signed-out { visibility: hidden }
.sign-in-again { width: 26rem; border: 0; background: none; box-shadow: none }
.sign-in-again[open] { display: grid; gap: 1rem }
.sign-in-again > .row { order: -1 }
.sign-in-again::backdrop { background: var(--background) }
fieldset[name=code] { display: contents }

/* Targets */
.art { flex: none; width: var(--art, 3rem); height: var(--art, 3rem); border-radius: 50%; box-shadow: 0 0 0 1px var(--border) }
.cards { display: grid; grid-template-columns: repeat(auto-fill, minmax(min(100%, 16rem), 1fr)); gap: .75rem; padding: 0; list-style: none }
.target-card { display: flex; align-items: center; gap: .9rem; padding: .9rem }
.target-card > div { flex: 1; min-width: 0 }
.target-card h3 { margin: 0 }
.target-card.is-met { border-color: var(--success-mark) }
.bar { height: .3rem; margin-top: .35rem; border-radius: 1rem; background: var(--primary) }
.pills { display: flex; flex-wrap: wrap; gap: .35rem; margin: 0; padding: 0; list-style: none }
.pill { --art: 1.5rem; display: inline-flex; align-items: center; gap: .4rem; margin: 0; padding: 2px .7rem 2px 2px; border: 1px solid transparent; border-radius: 2rem; background: var(--secondary); font-size: .85rem; white-space: nowrap }
.pill.seen { border-color: var(--success-mark) }
.pill.seen > svg:not(.art) { color: var(--success) }
.pill.faded { color: var(--muted-foreground) }
.pill.faded > .art { filter: grayscale(1); opacity: .55 }
.pill.hoped { border-color: var(--primary); color: var(--primary-text) }

/* Forms */
main > form { max-width: 58rem }
main > form > details { border: 0 }
.fields { display: grid; grid-template-columns: repeat(auto-fit, minmax(min(100%, 14rem), 1fr)); gap: 1rem }
.tiles { display: grid; grid-template-columns: repeat(auto-fill, minmax(6.5rem, 1fr)); gap: .5rem; width: 100% }
.tile { position: relative; display: flex; flex-direction: column; align-items: center; justify-content: start; gap: .4rem; min-height: 6.75rem; padding: .9rem .3rem .6rem; border: 1px solid var(--border); border-radius: var(--radius); background: var(--card); font-size: .85rem; line-height: 1.2; text-align: center; cursor: pointer }
.tile:hover { background: var(--muted) }
.tile:has(:checked) { border-color: var(--primary); background: var(--secondary) }
.tile > input { position: absolute; inset: .45rem .45rem auto auto; margin: 0 }
button.tile { justify-content: center; border-style: dashed; background: none; color: var(--muted-foreground) }

/* Nights */
.night-list { display: grid; gap: .75rem; padding: 0; list-style: none }
.night-link { position: relative; display: flex; align-items: center; gap: 1rem; margin: 0; padding: 1rem }
.night-link > .stack { --gap: .35rem; min-width: 0 }
.night-link h3 { margin: 0 }
.card:has(.cover):hover { border-color: var(--primary) }
.cover { color: inherit; text-decoration: none }
.cover::after { content: ""; position: absolute; inset: 0 }
.leaf { display: grid; flex: none; width: 4.25rem; color: var(--muted-foreground); font-size: .8rem; text-align: center }
.leaf > b { color: var(--primary-text); font: 600 1.2rem var(--font-heading) }
.note { white-space: pre-line; overflow-wrap: anywhere }

.hero {
  display: grid; gap: 1rem; padding: 1.5rem; border: 1px solid var(--border); border-radius: calc(var(--radius) * 1.6);
  background:
    radial-gradient(1px 1px at 40px 12px, #fff9, transparent) 0 0 / 173px 97px,
    radial-gradient(1.5px 1.5px at 90px 70px, #fff6, transparent) 0 0 / 251px 131px,
    linear-gradient(160deg, var(--card), var(--accent));
}
.hero > header { display: flex; flex-wrap: wrap; align-items: center; gap: .75rem 1rem }
.hero > *, .hero h2 { margin: 0 }
.hero .pill { --art: 2.25rem; background: var(--background); font-size: .95rem }
.hero h2 { font-size: 1.5rem }
.hero :is(button, .button):not(.primary) { box-shadow: inset 0 0 0 1px var(--input) }
.reminder { max-width: none; display: flex; flex-wrap: wrap; justify-content: space-between; gap: .25rem 1rem }

/* Newcomers */
.contact { --gap: .25rem 1rem; margin-top: .35rem }
.contact > a { display: inline-flex; align-items: center; gap: .35rem; overflow-wrap: anywhere }
td .pills { padding-block: .35rem }
.people { display: grid; margin: 0; padding: 0; list-style: none }
.people > li { display: flex; flex-wrap: wrap; align-items: center; gap: .5rem .9rem; margin: 0; padding-block: .85rem }
.people > li + li { border-top: 1px solid var(--border) }
.summary { display: grid; flex: 1 1 12rem; gap: .35rem; min-width: 0; overflow-wrap: anywhere }
.summary > * { margin: 0 }
.stack > p.muted { max-width: none }
.summary h3 > a { color: inherit; text-decoration: none }
.summary h3 > a:hover { text-decoration: underline }
.finder > :first-child { flex: 1 1 12rem }
.came { display: flex; align-items: center; gap: .5rem; padding: .6rem .9rem; border: 1px solid var(--border); border-radius: var(--radius); cursor: pointer }
.came:has(:checked) { border-color: var(--primary) }
.rank { width: 1.5rem; color: var(--muted-foreground); font: 600 1.1rem var(--font-heading); text-align: center }
.byline { --gap: .15rem .9rem; font-size: .85rem }
.change { font-size: .9rem }
/* It follows the list, so that no Told moves to make room for it. Under a long list it stays in
   sight, clear of a phone's nav, which is one of the two bars. */
#logged { position: sticky; bottom: calc(var(--look-bars) / 2 + 1rem); overflow-wrap: anywhere; background: var(--accent) }
dialog.message { width: min(36rem, 100% - 2rem) }
dialog.message textarea { min-height: 13rem; line-height: 1.45 }
.steps { --gap: .4rem }

@media (width < 40rem) {
  .hero { padding: 1rem }
  .hero .pill { --art: 1.6rem; font-size: .85rem }
  .people .avatar { display: none }
  .summary { flex-basis: 10rem }
  .night-link { gap: .5rem; padding-inline: .5rem }
}
