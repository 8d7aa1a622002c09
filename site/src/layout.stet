// The frames that go around the screens.
import avatar { Avatar }
import icons { Icon }
import router
import storage
import widgets/dialog
import widgets/toasts
import ../../share/sky
import ../../src/account
import ./sign_in { SignInAgain }
import ./target_art { TargetArt }

// Red light spares the night vision of whoever is standing by.
live red_light = storage.slot("red-light", false, area: :device)

// Goes around every screen.
pub view Layout(children: view()) {
  // Shows what the other greeters have done meanwhile.
  task live { await Server.follow_changes() }

  <title>"You Wanted to See Saturn"</title>
  <div class="dark" class.red-light={@red_light.value}>
    if Server.session_ended { <SignInAgain/> }

    // An invisible screen keeps its typing and its scroll position.
    <div class.signed-out={Server.session_ended}>
      children()
      <dialog.ConfirmDialog/>
      <toasts.ToastList/>
    </div>
  </div>

  // The last title wins, and the screen's may be private.
  if Server.session_ended { <title>"Sign in again"</title> }
}

// Goes around the screens that need an account.
pub view Shell(children: view()) in Layout {
  live me = await Server.account.me()

  <div class="shell side">
    <header>
      <a class="brand" href="/"><Logo/>"You Wanted to See Saturn"</a>
      <nav>
        <a href="/" aria-current={current([""])}><Icon name={icons.telescope}/>"Home"</a>
        <a href="/nights" aria-current={current(["nights", "new-night"])}>
          <Icon name={icons.moon_star}/>"Nights"
        </a>
        <a href="/newcomers" aria-current={current(["newcomers", "record"])}>
          <Icon name={icons.users}/>"Newcomers"
        </a>
        <a href="/sky" aria-current={current(["sky"])}><Icon name={icons.sparkles}/>"Sky list"</a>
        if @me.is_organizer {
          <a href="/team" aria-current={current(["team"])}><Icon name={icons.id_card}/>"Team"</a>
        }
      </nav>
      <div class="row">
        <a class="me" href="/account" aria-label="Your account">
          <Avatar name={@me.name}/>
          <span class="wide-only">{@me.name}</span>
        </a>
        <button
          class="ghost icon end"
          aria-label="Red light"
          title="Red light"
          aria-pressed={@red_light.value}
          on.click={@red_light.set(not @red_light.value)}
        >
          <Icon name={icons.flashlight}/>
        </button>
      </div>
    </header>
    <main class="flow">children()</main>
  </div>
}

view Logo() {
  if sky.classic("saturn") is some(saturn) { <TargetArt target={saturn}/> }
}

fn current(sections: [Str]) -> Text? {
  if sections.has(router.segments().first() else "") { "page" } else { none }
}

// Goes around what's shown to someone who isn't in yet.
pub view Doorway(children: view()) {
  <main class="doorway">
    <hgroup>
      <Logo/>
      <h1>"You Wanted to See Saturn"</h1>
      <p>"Remember what each newcomer hopes to see, and invite them back until they've seen it."</p>
    </hgroup>
    children()
  </main>
}

// An input and its label. If what's typed is refused, Stet puts the reason after the label, inside
// the div.
pub view Field(label: Str, ...input) {<div><label>{label} <input .../></label></div>}
