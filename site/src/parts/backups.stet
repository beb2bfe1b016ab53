// The register lives only in this browser, so it can be saved to a file and restored from one.
import browser
import icons { Icon }
import json
import router
import uploads
import widgets/dialog
import widgets/menus
import widgets/toasts
import ../register { Saved }
import ../rules/lab { Lab }
import ./form { Form, Mistake }

pub view BackupMenu() {
  var is_restoring = false

  <menus.Menu class="ghost" aria-label="Backups">
    view label() {
      <Icon name={icons.hard_drive_download}/><span class="wide-only">"Backups"</span>
    }
    <menus.MenuItem on.click={download()}>"Download a backup"</menus.MenuItem>
    <menus.MenuItem on.click={@is_restoring = true}>"Restore a backup"</menus.MenuItem>
    if register.has_unreadable_text {
      <menus.MenuItem on.click={download_unreadable()}>
        "Download the unreadable register"
      </menus.MenuItem>
    }
    <menus.MenuItem disabled={register.is_empty} on.click={ask_to_erase()}>
      "Erase everything"
    </menus.MenuItem>
  </menus.Menu>
  if @is_restoring { <RestoreForm on.close={@is_restoring = false}/> }
}

fn download() {
  Files.download(File([json.encode(register.saved)], "sleep-roster-{register.today}.json"))
}

fn download_unreadable() {
  Files.download(File([register.unreadable_text()], "unreadable-roster.json"))
}

fn contents(saved: Saved) -> Text {
  studies = saved.roster.studies.size.with_noun("study", "studies")
  volunteers = saved.roster.volunteers.size.with_noun("volunteer", "volunteers")
  if saved.roster.lab == Lab {} { return "{studies} and {volunteers}" }
  "{studies}, {volunteers} and the lab's beds"
}

action ask_to_erase() {
  skip if running

  detail =
    "This browser has {contents(register.saved)}. Download a backup first if you may need them."
  if await dialog.confirm(
    "Erase everything?",
    detail: detail,
    accept: "Erase",
    is_destructive: true,
  ) {
    register.erase()
    router.push("/")
  }
}

pub view RestoreForm(on.close) {
  var found: Saved? = none
  var problem: Text? = none

  action read(files: List<File>) {
    restart if running

    (@found, @problem) = (none, none)
    text = await Files.read_text(files.first() else return) else ""

    // Reading tests the roster's claims, so a file that breaks the rules is turned down too.
    @found = json.try_decode<Saved>(text)
    if @found is none {
      @problem = "That file isn't a backup of a register, or it's been damaged."
    }
  }

  fn save() {
    register.replace_all("The backup was restored.", @found else fail Mistake.blank)
    toasts.show("The backup was restored.", kind: :success)
    router.push("/")
  }

  <Form
    name="Restore a backup"
    button="Restore"
    closes_on_outside_click={true}
    is_ready={@found is not none}
    problem={edit @problem}
    save={save}
    on.close={on.close()}
  >
    <uploads.DropZone class="empty" on.files={read(value)}>
      <p>"Drop a backup here, or"</p>
      <uploads.FileButton accept=".json" multiple={false} on.files={read(value)}>
        "Choose a file"
      </uploads.FileButton>
    </uploads.DropZone>
    if @found is some(saved) {
      <p class="alert warning" role="status">
        "The backup has {contents(saved)}. It will replace the {contents(register.saved)} in this browser."
      </p>
    }
  </Form>
}

pub view UnreadableNotice() {
  <div class="alert danger" role="alert">
    <span>
      "The register that's saved in this browser can't be read, so the page is starting empty. "
      <button class="link" on.click={download_unreadable()}>"Download what's there"</button>
      ", now or later from Backups."
    </span>
  </div>
}
