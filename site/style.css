@import "stet/look";

/* Saturn's gold on a night sky. The page is always dark, since it's often used beside a telescope. */
@palette { color: #e9b85c; gray: cool }

:root {
  --radius: 10px;
  --font-heading: "Iowan Old Style", "Palatino Linotype", Palatino, Georgia, serif;
}

@media screen {
  :root {
    --background: #0d1224;
    --sidebar: #090d1b;
    --card: #141b33;
    --popover: #19213d;
    --muted: #1a2240;
    --secondary: #212a4b;
    --accent: #283259;
    --border: #273052;
  }
}

h1 { font-size: 1.9rem; font-weight: 600 }
h2 { font-size: 1.2rem; font-weight: 600 }
.brand { --art: 2.4rem; font-family: var(--font-heading); line-height: 1.15; white-space: normal }
.me { display: flex; align-items: center; gap: .5rem; color: inherit; text-decoration: none }

/* Signing in */
.doorway { display: grid; gap: 1.5rem; width: min(100% - 2rem, 25rem); margin: 8vh auto 2rem }
.doorway > hgroup { --art: 6rem; display: grid; justify-items: center; gap: .5rem; text-align: center }
.sign-in { width: 100%; max-width: 25rem; margin-inline: auto }
.signed-out { visibility: hidden }
.sign-in-again { width: 26rem; border: 0; background: none; box-shadow: none }
.sign-in-again[open] { display: grid; gap: 1rem }
.sign-in-again > .row { order: -1 }
.sign-in-again::backdrop { background: var(--background) }
fieldset[name=code] { display: contents }

/* Targets */
.art { flex: none; width: var(--art, 3rem); height: var(--art, 3rem); border-radius: 50%; box-shadow: 0 0 0 1px var(--border) }
.cards { display: grid; grid-template-columns: repeat(auto-fill, minmax(min(100%, 16rem), 1fr)); gap: .75rem; padding: 0; list-style: none }
.target-card { display: flex; align-items: center; gap: .9rem; padding: .9rem }
.target-card > div { flex: 1; min-width: 0 }
