// The addresses of a study's page and a volunteer's. Each screen's own file declares its route.
import ./rules/roster { EnrollmentId }
import ./rules/study { StudyId }

pub fn of_study(id: StudyId) -> Href { "/studies/{Int(id)}" }

pub fn of_volunteer(code: Str) -> Href { "/volunteers/{code}" }

// A volunteer's page, showing one study's calendar. Whatever shows them in a study leads here, or a
// date that's picked next could move their booking in another.
pub fn calendar_of(id: EnrollmentId) -> Href { "/volunteers/{id.code}?study={Int(id.study)}" }
