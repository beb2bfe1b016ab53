// One study: its progress, its orders and who fills them.
import icons { Icon }
import widgets/menus
import ../addresses
import ../commands
import ../parts/balance_chart { BalanceChart }
import ../parts/conditions { Legend }
import ../parts/enroll_form { EnrollForm }
import ../parts/layout { Layout, Missing }
import ../parts/order_board { OrderBoard }
import ../parts/study_form { StudyForm }
import ../register
import ../rules/balance
import ../rules/study { Study, StudyId }
import ../wording

pub view StudyScreen(number: Int) at "/studies/{number}" in Layout {
  live id = StudyId(number)

  if register.roster.studies.get(@id) is some(study) {
    <title>"{study.title} · Sleep Roster"</title>
    <Heading id={@id} study={study}/>
    <Figures id={@id} study={study}/>
    <div class="with-aside">
      <section class="panel">
        <h2>"Orders"</h2>
        <Legend study={study}/>
        <OrderBoard id={@id} study={study}/>
        <p class="muted">
          "A padlock means that the volunteer has slept a night, so their order is fixed."
        </p>
      </section>
      <div class="panels">
        <section class="panel"><h2>"Balance"</h2><BalanceChart id={@id} study={study}/></section>
        <Dropouts id={@id}/>
      </div>
    </div>
  } else {
    <Missing what="study"/>
  }
}

view Heading(id: StudyId, study: Study) {
  var is_editing = false
  var is_enrolling = false

  live is_full = balance.progress(register.roster, id).filled == study.place_count()
  live has_nights = balance.members(register.roster, id).any(it => it.enrollment.has_started())

  <header>
    <hgroup>
      <h1>{study.title}</h1>
      <p>"{study.night_count()} nights each · {wording.rest_gap(study.rest)}"</p>
    </hgroup>
    <menus.Menu class="ghost icon" aria-label="More for this study">
      view label() { <Icon name={icons.ellipsis}/> }
      <menus.MenuItem disabled={@has_nights} on.click={commands.remove_study(id, study.title)}>
        if @has_nights { "Can't be removed: it has nights on record" } else { "Remove study" }
      </menus.MenuItem>
    </menus.Menu>
    <button on.click={@is_editing = true}>"Edit study"</button>
    <button class="primary" disabled={@is_full} on.click={@is_enrolling = true}>
      if @is_full { "Study is full" } else { <Icon name={icons.user_plus}/>"Enroll a volunteer" }
    </button>
  </header>
  if @is_editing { <StudyForm id={id} on.close={@is_editing = false}/> }
  if @is_enrolling {
    <EnrollForm study={id} on.close={@is_enrolling = false}/>
  }
}

view Figures(id: StudyId, study: Study) {
  live progress = balance.progress(register.roster, id)

  <dl class="stats">
    <div><dt>"Places filled"</dt><dd>"{@progress.filled} of {study.place_count()}"</dd></div>
    <div>
      <dt>"Nights completed"</dt>
      <dd>"{@progress.completed_nights} of {study.place_count() * study.night_count()}"</dd>
    </div>
    <div><dt>"Finished"</dt><dd>"{@progress.finished}"</dd></div>
    <div><dt>"Spoiled nights"</dt><dd>"{@progress.spoiled_nights}"</dd></div>
  </dl>
}

view Dropouts(id: StudyId) {
  live dropouts = balance.members(register.roster, id).filter(it => it.enrollment.has_dropped_out)

  if not @dropouts.is_empty() {
    <section class="panel dropouts">
      <h2>"Dropouts"</h2>
      <ul class="list">
        for member in @dropouts {
          nights =
            member.enrollment.completed_count().with_noun("completed night", "completed nights")
          <li>
            <a href={addresses.calendar_of(member.id)}>{member.id.code}</a>
            <span class="muted">"Left order {member.enrollment.order + 1} with {nights}"</span>
          </li>
        }
      </ul>
    </section>
  }
}
