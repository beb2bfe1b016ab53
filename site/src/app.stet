// A register of a sleep center's volunteers, studies and lab nights. The rules are in rules/, the
// state is in register.stet, and each screen has a file in screens/.
import calls { CallError }
import ./parts/layout { Layout, Missing }
import ./screens/nights
import ./screens/studies
import ./screens/study
import ./screens/tonight
import ./screens/volunteer
import ./screens/volunteers

view NoSuchPage(_error: CallError) at else in Layout { <Missing what="page"/> }
