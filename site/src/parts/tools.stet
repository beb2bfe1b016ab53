// The buttons that are on every screen.
import icons { Icon }
import router
import text_search
import widgets/shortcuts
import ../addresses
import ../commands
import ../register
import ../rules/study { StudyId }
import ../rules/volunteer { Code }
import ./backups { BackupMenu }

pub view Tools(on.search) {
  <div class="row tools">
    <button
      class="ghost"
      aria-label="Undo"
      data-tip="Undo"
      data-tip-keys="Ctrl+Z"
      disabled={not register.can_undo}
      on.click={commands.undo()}
    >
      <Icon name={icons.undo_2}/><span class="wide-only">"Undo"</span>
    </button>
    <button
      class="ghost"
      aria-label="Redo"
      data-tip="Redo"
      data-tip-keys="Ctrl+Shift+Z"
      disabled={not register.can_redo}
      on.click={commands.redo()}
    >
      <Icon name={icons.redo_2}/><span class="wide-only">"Redo"</span>
    </button>
    <button
      class="ghost"
      aria-label="Find"
      data-tip="Find a volunteer or a study"
      data-tip-keys="Ctrl+K"
      on.click={on.search()}
    >
      <Icon name={icons.search}/><span class="wide-only">"Find"</span>
    </button>
    <BackupMenu/>
  </div>
}

type Target = study(StudyId) | volunteer(Code)

pub view Finder(on.close) {
  var typed = ""

  live studies = register.roster.studies.map((id, study) => shortcuts.Command {
    id: Target.study(id),
    label: study.title,
  })

  live volunteers = register.roster.volunteers.map((code, _) => shortcuts.Command {
    id: Target.volunteer(code),
    label: code,
  })

  // Enter opens the first match, so one that's just what was typed has to come before the rest.
  live commands = (@studies + @volunteers).sorted_by(
    it => not text_search.equals_no_case(it.label, @typed.trim())
  )

  // The palette keeps its text to itself, but its field's events pass through here.
  <div class="finder" on.input={@typed = value}>
    <shortcuts.Palette commands={@commands} on.run={open(value)} on.close={on.close()}/>
  </div>
}

fn open(target: Target) {
  match target {
    :study(id) => router.push(addresses.of_study(id))
    :volunteer(code) => router.push(addresses.of_volunteer(code))
  }
}
