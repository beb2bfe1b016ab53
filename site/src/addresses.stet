// The addresses that several screens lead to.
import ./rules/roster { EnrollmentId }

// A volunteer's page, showing one study's calendar. Whatever shows them in a study leads here, or a
// date that's picked next could move their booking in another.
pub fn calendar_of(id: EnrollmentId) -> Href { "/volunteers/{id.code}?study={Int(id.study)}" }
