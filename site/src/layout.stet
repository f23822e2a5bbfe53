// The frames that go around the screens.
import avatar { Avatar }
import drafts
import icons { Icon }
import router
import widgets/dialog
import widgets/toasts
import widgets/tooltips
import ../../src/account
import ../../src/overlaps
import ./sign_in { SignInAgain }
import ./stages

// Goes around every screen, including those for visitors.
pub view Layout(children: view()) {
  <title>"Tandem"</title>
  if Server.session_ended { <SignInAgain/> }

  // An invisible screen keeps its typing and its scroll position.
  <div class.signed-out={Server.session_ended}>
    children()
    <dialog.ConfirmDialog/>
    <toasts.ToastList/>
    <tooltips.Tooltips/>
  </div>

  // The last title wins, and the screen's may be private.
  if Server.session_ended { <title>"Sign in again"</title> }
}

// Goes around the screens that need an account.
pub view Shell(children: view()) in Layout {
  live name = await Server.account.my_name()
  live is_lead = await Server.account.is_lead()
  live all_overlaps = await Server.overlaps.mine()
  live waiting = @all_overlaps.count(it => stages.is_your_turn(it.stage))
  live section: Text = router.segments().first() else "plans"

  task live { await Server.follow_changes() }

  <div class="shell side">
    <header>
      <a class="brand" href="/"><Icon name={icons.satellite}/>"Tandem"</a>
      <nav>
        <a href="/" aria-current={if @section == "plans" { "page" }}>
          <Icon name={icons.notebook_pen}/>"Plans"
        </a>
        <a href="/overlaps" aria-current={if @section == "overlaps" { "page" }}>
          <Icon name={icons.blend}/>"Overlaps"
          if @waiting > 0 {
            <span class="tally" title="Waiting for you">"{@waiting}"</span>
          }
        </a>
        <a href="/lists" aria-current={if @section == "lists" { "page" }}>
          <Icon name={icons.earth}/>"Team lists"
        </a>
        if @is_lead {
          <a href="/people" aria-current={if @section == "people" { "page" }}>
            <Icon name={icons.users}/>"People"
          </a>
        }
      </nav>
      <div class="row whoami">
        <Avatar name={@name}/>
        <a href="/account">{@name}</a>
        <button
          class="ghost icon"
          aria-label="Sign out"
          title="Sign out"
          on.click={Server.sign_out("/")}
        >
          <Icon name={icons.log_out}/>
        </button>
      </div>
    </header>
    <main class="flow">
      children()
      <drafts.UnsavedDrafts/>
    </main>
  </div>
}

// An input and its label. If what's typed is refused, Stet puts the reason after the label, inside
// the div.
pub view Field(label: Str, ...input) {<div><label>{label} <input .../></label></div>}
