// The frame that every screen is drawn in.
import icons { Icon }
import router
import widgets/dialog
import widgets/toasts
import widgets/tooltips

pub view Layout(children: view()) {
  live section = router.segments().first() else ""

  <div class="shell side">
    <header class="dark night-sky">
      <a class="brand" href="/"><Icon name={icons.moon_star}/>"Sleep Roster"</a>
      <nav>
        <a href="/studies" aria-current={if @section == "studies" { "page" }}>
          <Icon name={icons.flask_conical}/>"Studies"
        </a>
        <a href="/volunteers" aria-current={if @section == "volunteers" { "page" }}>
          <Icon name={icons.users}/>"Volunteers"
        </a>
      </nav>
      <small class="muted wide-only">"Saved in this browser only."</small>
    </header>
    <main class="flow">children()</main>
    <dialog.ConfirmDialog/>
    <toasts.ToastList/>
    <tooltips.Tooltips/>
  </div>
}

pub view Missing(what: Str) {
  <title>"Not found · Sleep Roster"</title>
  <div class="empty">
    <h1>"There's no such {what}"</h1>
    <p>"It may have been removed, or the link may be from another browser's register."</p>
    <a class="button" href="/">"Go to the start"</a>
  </div>
}
