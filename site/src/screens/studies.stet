// The list of studies.
import icons { Icon }
import ../addresses
import ../parts/balance_chart { EvennessBadge }
import ../parts/conditions { Legend }
import ../parts/layout { Layout }
import ../parts/study_form { StudyForm }
import ../register
import ../rules/balance
import ../rules/study { Study, StudyId }
import ../wording

pub view Studies() at "/studies" in Layout {
  var is_adding = false

  <title>"Studies · Sleep Roster"</title>
  <header>
    <hgroup><h1>"Studies"</h1><p>"Each has its own balanced set of orders."</p></hgroup>
    <button class="primary" on.click={@is_adding = true}>
      <Icon name={icons.plus}/>"New study"
    </button>
  </header>
  if register.roster.studies.is_empty() {
    <p class="empty">
      "There are no studies yet. Name one's conditions, and its orders are built for you."
    </p>
  }
  <div class="study-cards">
    for id, study in register.roster.studies key id { <StudyCard id={id} study={study}/> }
  </div>
  if @is_adding { <StudyForm on.close={@is_adding = false}/> }
}

view StudyCard(id: StudyId, study: Study) {
  live progress = balance.progress(register.roster, id)
  live night_total = study.place_count() * study.night_count()

  <article class="card stack study-card">
    <hgroup>
      <h2><a href={addresses.of_study(id)}>{study.title}</a></h2>
      <p>"{study.night_count()} nights each · {wording.rest_gap(study.rest)}"</p>
    </hgroup>
    <Legend study={study}/>
    <progress
      aria-label="Nights completed"
      value={@progress.completed_nights}
      max={@night_total}
    ></progress>
    <div class="row tally">
      <span class="muted">
        "{@progress.filled} of {study.place_count()} places · {@progress.completed_nights} of {@night_total} nights"
      </span>
      <EvennessBadge id={id}/>
    </div>
  </article>
}
