// What the screens share.
import avatar { Avatar }
import icons { Icon }
import router
import widgets/dialog
import widgets/menus
import widgets/toasts
import widgets/tooltips
import ../../src/account { Me }
import ./sign_in { SignInAgain }

// Goes around every screen, including the sign-in form.
pub view Layout(children: view()) {
  <title>"Where the Words Change"</title>
  if Server.session_ended { <SignInAgain/> }

  // An invisible screen keeps its typing and its scroll position.
  <div class.signed-out={Server.session_ended}>children()</div>
  <dialog.ConfirmDialog/>
  <toasts.ToastList/>
  <tooltips.Tooltips/>

  // The last title wins, and the screen's may be private.
  if Server.session_ended { <title>"Sign in again"</title> }
}

// Goes around the small screens that need no account.
pub view PlainLayout(children: view()) in Layout { <main class="flow narrow">children()</main> }

// Goes around the screens that need an account.
pub view Shell(children: view()) in Layout {
  live me = await Server.account.me()

  // Shows what the rest of the team has done meanwhile.
  task live { await Server.follow_changes() }

  <div class="shell">
    <header>
      <a class="brand" href="/" aria-label="Where the Words Change">
        <Icon name={icons.mountain_snow}/><span>"Where the Words Change"</span>
      </a>
      <Sections me={@me}/>
      <div class="row"><AccountMenu me={@me}/></div>
    </header>
    children()
  </div>
}

view Sections(me: Me) {
  <nav>
    <a href="/" aria-current={if_in(["", "boundaries"])}>
      <Icon name={icons.chart_column}/>"Valley"
    </a>
    <a href="/words" aria-current={if_in(["words"])}><Icon name={icons.book_open}/>"Words"</a>
    if me.may_record {
      <a href="/fieldwork" aria-current={if_in(["fieldwork"])}>
        <Icon name={icons.notebook_pen}/>"Fieldwork"
      </a>
    }
    if me.may_edit {
      <a href="/grouping" aria-current={if_in(["grouping"])}>
        <Icon name={icons.group}/>"Grouping"
      </a>
      <a href="/villages" aria-current={if_in(["villages"])}>
        <Icon name={icons.signpost}/>"Villages"
      </a>
      <a href="/questionnaire" aria-current={if_in(["questionnaire"])}>
        <Icon name={icons.clipboard_list}/>"Meanings"
      </a>
    }
  </nav>
}

// Marks a link as current if the address begins with one of these.
fn if_in(sections: [Str]) -> Literal? {
  if sections.has(router.segments().first() else "") { "page" } else { none }
}

view AccountMenu(me: Me) {
  <menus.Menu class="ghost" aria-label="Account">
    view label() {
      <Avatar name={me.name}/><span class="wide-only">{me.name}</span>
    }
    <menus.MenuLink href="/account">"Your account"</menus.MenuLink>
    if me.role is :admin { <menus.MenuLink href="/people">"People"</menus.MenuLink> }
    <menus.MenuItem on.click={Server.sign_out("/")}>"Sign out"</menus.MenuItem>
  </menus.Menu>
}

// An input and its label. If what's typed is refused, Stet puts the reason after the label, inside
// the div.
pub view Field(label: Str, ...input) {<div><label>{label} <input .../></label></div>}

// Escape closes this, but a click outside doesn't, since that's easily done by mistake.
pub view FormDialog(label: Str, on.close, children: view()) {
  <dialog.AlertDialog role="dialog" aria-label={label} on.close={on.close()}>
    children()
  </dialog.AlertDialog>
}

pub view SaveOrCancel(on.cancel) {
  <footer>
    <button type="button" on.click={on.cancel()}>"Cancel"</button>
    <button class="primary">"Save"</button>
  </footer>
}
