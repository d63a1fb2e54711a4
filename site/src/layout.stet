// What the screens share.
import avatar { Avatar }
import icons { Icon }
import router
import widgets/dialog
import widgets/toasts
import ../../src/account
import ./sign_in { SignInAgain }

// Goes around every screen, including those for visitors.
pub view Layout(children: view()) {
  <title>"Additive Mixing Chart"</title>
  if Server.session_ended { <SignInAgain/> }

  // An invisible screen keeps its typing and its scroll position.
  <div class.signed-out={Server.session_ended}>children()</div>

  // The last title wins, and the screen's may be private.
  if Server.session_ended { <title>"Sign in again"</title> }
}

// Goes around the screens that need an account.
pub view Shell(children: view()) in Layout {
  live me = await Server.account.me()

  // A failure that someone records shows at once in every open grid.
  task live { await Server.follow_changes() }

  <div class="shell">
    <header>
      <a class="brand" href="/"><Icon name={icons.flask_conical}/>"Mixing Chart"</a>
      <nav>
        <NavLink section=""><Icon name={icons.list_checks}/>"Check"</NavLink>
        <NavLink section="chart"><Icon name={icons.grid_3x3}/>"Chart"</NavLink>
        <NavLink section="mixes"><Icon name={icons.bookmark}/>"Mixes"</NavLink>
        <NavLink section="untested"><Icon name={icons.circle_dashed}/>"Untested"</NavLink>
        <NavLink section="bench"><Icon name={icons.beaker}/>"Bench"</NavLink>
        <NavLink section="tests"><Icon name={icons.test_tubes}/>"Tests"</NavLink>
        <NavLink section="catalog"><Icon name={icons.package}/>"Catalog"</NavLink>
        if @me.is_lead {
          <NavLink section="people"><Icon name={icons.users}/>"People"</NavLink>
        }
      </nav>
      <div class="row">
        <a class="account-link" href="/account" aria-label="Your account">
          <Avatar name={@me.name}/>
          <span class="account-name">{@me.name}</span>
        </a>
        <button class="ghost small" on.click={Server.sign_out("/")}>"Sign out"</button>
      </div>
    </header>
    <main class="flow">children()</main>
  </div>
  <dialog.ConfirmDialog/>
  <toasts.ToastList/>
}

view NavLink(section: Str, children: view()) {
  live is_current = (router.segments().first() else "") == section

  // A link panics if a hole in its path is empty.
  <a
    href={if section.is_empty() { "/" } else { "/{section}" }}
    aria-current={if @is_current { "page" }}
  >
    children()
  </a>
}

// Goes around the screens that a visitor can open.
pub view VisitorLayout(children: view()) in Layout {
  <main class="flow narrow">children()</main>
}

// An input and its label. If what's typed is refused, Stet puts the reason after the label, inside
// the div.
pub view Field(label: Str, ...input) {<div><label>{label} <input .../></label></div>}

pub view DialogButtons(accept: Str, on.cancel) {
  <footer>
    <button type="button" on.click={on.cancel()}>"Cancel"</button>
    <button class="primary">{accept}</button>
  </footer>
}
