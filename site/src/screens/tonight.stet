// The first screen.
import ../parts/layout { Layout }
import ../parts/welcome { Welcome }
import ../register

pub view Home() at "/" in Layout {
  <title>"Sleep Roster"</title>
  if register.is_empty { <Welcome/> } else { <h1>"Tonight"</h1> }
}
