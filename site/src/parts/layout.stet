// The frame that every screen is drawn in.
import icons { Icon }
import router
import widgets/dialog
import widgets/shortcuts
import widgets/toasts
import widgets/tooltips
import ../commands
import ../double_click
import ../register
import ./backups { UnreadableNotice }
import ./tools { Finder, Tools }

type Shortcut = search | undo | redo

const keys = [
  shortcuts.Command { id: Shortcut.search, label: "Find", keys: "mod+k" },
  shortcuts.Command { id: Shortcut.undo, label: "Undo", keys: "mod+z" },
  shortcuts.Command { id: Shortcut.redo, label: "Redo", keys: "mod+shift+z" },
]

pub view Layout(children: view()) {
  var listener = shortcuts.Listener()
  var is_searching = false

  live section = router.segments().first() else ""

  fn press(event: KeyEvent) {
    match @listener.press(event, keys) {
      some(:search) => @is_searching = true
      some(:undo) => commands.undo()
      some(:redo) => commands.redo()
      none => {}
    }
  }

  <div
    class="shell side"
    on.mount={double_click.listen()}
    on.mousedown={double_click.press(event)}
    on.keydown={press(event)}
  >
    <header class="dark night-sky">
      <a class="brand" href="/"><Icon name={icons.moon_star}/>"Sleep Roster"</a>
      <nav>
        <a href="/" aria-current={if @section == "" { "page" }}>
          <Icon name={icons.bed}/>"Tonight"
        </a>
        <a href="/studies" aria-current={if @section == "studies" { "page" }}>
          <Icon name={icons.flask_conical}/>"Studies"
        </a>
        <a href="/volunteers" aria-current={if @section == "volunteers" { "page" }}>
          <Icon name={icons.users}/>"Volunteers"
        </a>
        <a href="/nights" aria-current={if @section == "nights" { "page" }}>
          <Icon name={icons.calendar_days}/>"Nights"
        </a>
        <a href="/lab" aria-current={if @section == "lab" { "page" }}>
          <Icon name={icons.door_open}/>"Lab"
        </a>
      </nav>
      <Tools on.search={@is_searching = true}/>
    </header>
    <main class="flow">
      if register.is_unreadable { <UnreadableNotice/> }
      if register.is_example { <ExampleNotice/> }
      children()
    </main>
    if @is_searching { <Finder on.close={@is_searching = false}/> }
    <dialog.ConfirmDialog/>
    <toasts.ToastList/>
    <tooltips.Tooltips/>
  </div>
}

view ExampleNotice() {
  <p class="example-notice">
    <span class="badge primary">"Example"</span>
    "These volunteers and studies are made up."
    <button class="link" on.click={clear_example()}>"Start my own register"</button>
  </p>
}

action clear_example() {
  skip if running

  detail = "Anything that you've added to it goes too."
  if await dialog.confirm(
    "Clear the example?",
    detail: detail,
    accept: "Clear the example",
    is_destructive: true,
  ) {
    register.erase()
    router.push("/")
  }
}

pub view Missing(what: Str) {
  <title>"Not found · Sleep Roster"</title>
  <div class="empty">
    <h1>"There's no such {what}"</h1>
    <p>"It may have been removed, or the link may be from another browser's register."</p>
    <a class="button" href="/">"Go to the start"</a>
  </div>
}
