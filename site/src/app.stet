// A register of a sleep center's volunteers, studies and lab nights. The rules are in rules/, the
// state is in register.stet, and each screen has a file in screens/.
import calls { CallError }
import widgets/dialog
import ./commands
import ./parts/backups { RestoreForm }
import ./parts/layout { Layout, Missing }
import ./register
import ./screens/lab
import ./screens/nights
import ./screens/studies
import ./screens/study
import ./screens/tonight
import ./screens/volunteer
import ./screens/volunteers

claim before register.erase() { dialog.confirm returned true }

// The rules about change don't cover putting a whole other register in place. So a handler has to
// save through register.change, unless it's one of these.
claim never uses Storage.set except [
  register.change,
  register.erase,
  register.load_example,
  commands.undo,
  commands.redo,
  RestoreForm,
]

view NoSuchPage(_error: CallError) at else in Layout { <Missing what="page"/> }
