// The frames that go around the screens.
import avatar { Avatar }
import icons { Icon }
import router
import widgets/dialog
import widgets/toasts
import widgets/tooltips
import ../../src/account
import ../../src/agenda
import ../../src/thanks
import ./sign_in { SignInAgain }

// Goes around every screen.
pub view Layout(children: view()) {
  <title>"Spare Our Happy Customers"</title>
  if Server.session_ended { <SignInAgain/> }

  // An invisible screen keeps its typing and its scroll position.
  <div class.signed-out={Server.session_ended}>
    children()
    <dialog.ConfirmDialog/>
    <toasts.ToastList/>
    <tooltips.Tooltips/>
  </div>

  // The last title wins, and the screen's may be private.
  if Server.session_ended { <title>"Sign in again"</title> }
}

// Goes around the screens that a visitor can reach.
pub view Doorway(children: view()) in Layout { <Branded>children()</Branded> }

pub view Branded(children: view()) {
  <main class="doorway stack">
    <header>
      <span class="logo"><Icon name={icons.heart_handshake}/></span>
      <strong>"Spare Our Happy Customers"</strong>
      <p class="muted">"The right reference for every deal, without wearing out the favorites."</p>
    </header>
    children()
  </main>
}

// Goes around the screens that need an account.
pub view Shell(children: view()) in Layout {
  live me = await Server.account.me()
  live mine = await Server.agenda.current()
  live thanks_owed = await Server.thanks.count_owed()

  task live { await Server.follow_changes() }

  <div class="shell side">
    <header>
      <a class="brand" href="/">
        <span class="logo"><Icon name={icons.heart_handshake}/></span>
        <span>"Spare Our Happy Customers"</span>
      </a>
      <nav>
        <NavLink section="">
          <Icon name={icons.phone}/>
          "Calls"
          <ToDo count={@mine.to_answer.size + @mine.to_complete.size}/>
        </NavLink>
        <NavLink section="deals"><Icon name={icons.briefcase}/>"Deals"</NavLink>
        <NavLink section="customers"><Icon name={icons.book_heart}/>"Customers"</NavLink>
        <NavLink section="thanks">
          <Icon name={icons.gift}/>"Thanks"<ToDo count={@thanks_owed}/>
        </NavLink>
        if @me.role is :admin {
          <NavLink section="people"><Icon name={icons.users}/>"People"</NavLink>
          <NavLink section="settings"><Icon name={icons.settings}/>"Settings"</NavLink>
        }
      </nav>
      <div class="row whoami">
        <a href="/account" aria-label="Your account">
          <Avatar name={@me.name}/>
          <span class="wide-only">{@me.name}</span>
        </a>
        <button
          class="ghost icon"
          aria-label="Sign out"
          title="Sign out"
          on.click={Server.sign_out("/")}
        >
          <Icon name={icons.log_out}/>
        </button>
      </div>
    </header>
    <main class="flow">children()</main>
  </div>
}

view NavLink(section: Str, children: view()) {
  live is_current = (router.segments().first() else "") == section

  <a href="/{section}" aria-current={if @is_current { "page" }}>
    children()
  </a>
}

view ToDo(count: Int) {
  if count > 0 {
    <span class="badge primary" aria-label="{count} to do">"{count}"</span>
  }
}

// An input and its label. If what's typed is refused, Stet puts the reason after the label, inside
// the div.
pub view Field(label: Str, ...input) {<div><label>{label} <input .../></label></div>}
