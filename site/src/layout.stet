// The frame around the screens.
import avatar { Avatar }
import icons { Icon }
import router
import widgets/dialog
import widgets/menus
import widgets/toasts
import ../../src/account { Viewer }
import ../../src/hall
import ./sign_in { SignInAgain }

// Goes around every screen, including those for signing in.
pub view Layout(children: view()) {
  <title>"Hall Hire for Handiwork"</title>
  if Server.session_ended { <SignInAgain/> }

  // An invisible screen keeps its typing and its scroll position.
  <div class.signed-out={Server.session_ended}>children()</div>
  <dialog.ConfirmDialog/>
  <toasts.ToastList/>

  // The last title wins, and the screen's may be private.
  if Server.session_ended { <title>"Sign in again"</title> }
}

// A narrow page with no navigation.
pub view Doorway(children: view()) in Layout { <main class="flow narrow doorway">children()</main> }

pub view Shell(children: view()) in Layout {
  live viewer = await Server.account.viewer()
  live details = await Server.hall.details()

  task live { await Server.follow_changes() }

  <div class="shell">
    <header>
      <a class="brand" href="/"><Icon name={icons.star}/>{@details.name}</a>
      <Navigation viewer={@viewer}/>
      <div class="row"><AccountMenu viewer={@viewer}/></div>
    </header>
    <main class="flow">children()</main>
  </div>
}

view Navigation(viewer: Viewer) {
  <nav>
    if viewer.is_on_committee {
      <a href="/desk" aria-current={current("desk")}><Icon name={icons.clipboard_list}/>"Desk"</a>
    }
    <a href="/" aria-current={current("evenings")}><Icon name={icons.calendar_days}/>"Evenings"</a>
    <a href="/chores" aria-current={current("chores")}><Icon name={icons.hammer}/>"Chores"</a>
    if viewer.name is not none {
      <a href="/my-offers" aria-current={current("my-offers")}>
        <Icon name={icons.handshake}/>"Your offers"
      </a>
    }
  </nav>
}

fn current(section: Str) -> Literal? {
  if (router.segments().first() else "evenings") == section { "page" } else { none }
}

view AccountMenu(viewer: Viewer) {
  if viewer.name is some(name) {
    <menus.Menu aria-label="Account" class="ghost">
      view label() {
        <Avatar name={name}/>
        <span class="wide-only">{name}</span>
      }
      <menus.MenuLink href="/account">"Your password"</menus.MenuLink>
      if viewer.is_on_committee {
        <menus.MenuLink href="/hall">"Hall details"</menus.MenuLink>
        <menus.MenuLink href="/people">"People"</menus.MenuLink>
      }
      <menus.MenuItem on.click={Server.sign_out("/")}>"Sign out"</menus.MenuItem>
    </menus.Menu>
  } else {
    <a class="button" href="/sign-in">"Sign in"</a>
  }
}
