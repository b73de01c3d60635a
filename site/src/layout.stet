// What the screens share.
import avatar { Avatar }
import drafts
import icons { Icon }
import router
import widgets/dialog
import widgets/toasts
import widgets/tooltips
import ../../src/account
import ../../src/flags
import ./sign_in { SignInAgain }

// Goes around every screen.
pub view Layout(children: view()) {
  <title>"Who Can Help Tonight"</title>
  if Server.session_ended { <SignInAgain/> }

  // An invisible screen keeps its typing and its scroll position.
  <div class.signed-out={Server.session_ended}>children()</div>

  // The last title wins, and the screen's may be private.
  if Server.session_ended { <title>"Sign in again"</title> }
}

// Goes around what's shown outside the app's frame, such as the sign-in form.
pub view Doorway(children: view()) {
  <main class="flow narrow doorway">
    <hgroup>
      <p class="wordmark"><Icon name={icons.moon_star}/>"Who Can Help Tonight"</p>
      <p>"Find a guest a bed, a meal or a clinic, and ask no more than you need to."</p>
    </hgroup>
    children()
  </main>
}

// Goes around the screens that need an account.
pub view Shell(children: view()) in Layout {
  live name = await Server.account.my_name()
  live is_coordinator = await Server.account.is_coordinator()
  live open_flags = await Server.flags.open_count()

  task live { await Server.follow_changes() }

  <div class="shell">
    <header>
      <a class="brand" href="/"><Icon name={icons.moon_star}/>"Who Can Help Tonight"</a>
      <nav>
        <NavLink section="" href="/"><Icon name={icons.hand_heart}/>"Find help"</NavLink>
        <NavLink section="services" href="/services">
          <Icon name={icons.book_open}/>"Directory"
        </NavLink>
        <NavLink section="flags" href="/flags">
          <Icon name={icons.flag}/>
          if @is_coordinator and @open_flags > 0 { "Flags ({@open_flags})" } else { "Flags" }
        </NavLink>
        <NavLink section="questions" href="/questions">
          <Icon name={icons.message_circle_question_mark}/>
          "Questions"
        </NavLink>
        if @is_coordinator {
          <NavLink section="people" href="/people"><Icon name={icons.users}/>"People"</NavLink>
        }
      </nav>
      <div class="row">
        <a class="account" href="/account" aria-label="Your account">
          <Avatar name={@name}/>
          <span class="wide-only">{@name}</span>
        </a>
        <button class="ghost small" on.click={Server.sign_out("/")}>"Sign out"</button>
      </div>
    </header>
    <main class="flow">children()</main>
  </div>
  <dialog.ConfirmDialog/>
  <toasts.ToastList/>
  <tooltips.Tooltips/>
}

// Keeps a volunteer from filling in a form that the server would refuse.
pub view CoordinatorsOnly(children: view()) in Shell {
  live is_coordinator = await Server.account.is_coordinator()

  if @is_coordinator {
    children()
    <drafts.UnsavedDrafts/>
  } else {
    <p class="empty">"Only a coordinator can change the directory."</p>
  }
}

// `section` is the first part of the path of each screen that the link stands for.
view NavLink(section: Str, children: view(), ...a) {
  <a aria-current={if (router.segments().first() else "") == section { "page" }} ...>
    children()
  </a>
}

// An input and its label. If what's typed is refused, Stet puts the reason after the label, inside
// the div.
pub view Field(label: Str, ...input) {<div><label>{label} <input .../></label></div>}
