// The bar and the widgets that go around every screen for staff.
import avatar { Avatar }
import drafts
import icons { Icon }
import router
import widgets/dialog
import widgets/toasts
import widgets/tooltips
import ../../src/account
import ./frame { Frame }

pub view Newsroom(children: view()) in Frame {
  live me = await Server.account.me()

  task live { await Server.follow_changes() }

  <div class="shell newsroom">
    <header>
      <a class="brand" href="/"><Icon name={icons.newspaper}/>"Front page"</a>
      <nav>
        <a href="/desk" aria-current={current("desk")}><Icon name={icons.lamp_desk}/>"Desk"</a>
        <a href="/desk/outlook" aria-current={current("desk/outlook")}>
          <Icon name={icons.moon}/>"Outlook"
        </a>
        <a href="/desk/stories" aria-current={current("desk/stories")}>
          <Icon name={icons.files}/>"Stories"
        </a>
        <a href="/desk/layout" aria-current={current("desk/layout")}>
          <Icon name={icons.layout_template}/>"Layout"
        </a>
        <a href="/desk/log" aria-current={current("desk/log")}>
          <Icon name={icons.scroll_text}/>"Log"
        </a>
        if @me.is_editor {
          <a href="/people" aria-current={current("people")}><Icon name={icons.users}/>"People"</a>
        }
      </nav>
      <div class="row">
        <a class="row account-link" href="/account" aria-label="Your account">
          <Avatar name={@me.name}/>
          <span class="wide-only">{@me.name}</span>
        </a>
        <button class="ghost" on.click={Server.sign_out("/")}>"Sign out"</button>
      </div>
    </header>
    <main class="flow"><drafts.UnsavedDrafts/> children()</main>
  </div>
  <dialog.ConfirmDialog/>
  <toasts.ToastList/>
  <tooltips.Tooltips/>
}

// The first two segments of an address say which part of the newsroom it's in.
fn current(part: Str) -> Literal? {
  segments = router.segments()
  if segments[..min(2, segments.size)].join("/") == part { "page" } else { none }
}
