// One volunteer: the studies they've joined, and the dates that their next night may have.
import icons { Icon }
import extra/data_table
import widgets/menus
import widgets/tabs
import ../commands
import ../parts/availability_panel { AvailabilityPanel }
import ../parts/calendar { Calendar }
import ../parts/enrollment_card { EnrollmentCard }
import ../parts/layout { Layout, Missing }
import ../parts/next_night { NextNight }
import ../parts/night_table { NightCell }
import ../parts/volunteer_form { VolunteerForm }
import ../register
import ../rules/diary
import ../rules/night_log
import ../rules/roster { EnrollmentId }
import ../rules/volunteer { Code }
import ../wording

pub view VolunteerScreen(typed: Text, edit study: Int? = none) at "/volunteers/{typed}" in Layout {
  if volunteer.read_code(typed) is some(code) and register.roster.volunteers.has(code) {
    ids = diary.enrollments_of(register.roster, code)
    <title>"{code} · Sleep Roster"</title>
    <Heading code={code}/>
    if ids.is_empty() {
      <p class="empty">
        "{code} isn't in a study yet. Once they join one, their allowable dates will show here."
      </p>
      <AvailabilityPanel code={code} key={code}/>
    } else {
      <div class="with-aside">
        <section class="panel">
          <h2>"Next night"</h2>
          <Planner code={code} chosen={edit @study}/>
        </section>
        <div class="panels">
          <section class="panel">
            <h2>"Studies"</h2>
            for id in ids key id { <EnrollmentCard id={id}/> }
          </section>
          <AvailabilityPanel code={code} key={code}/>
        </div>
      </div>
      <History code={code}/>
    }
  } else {
    <Missing what="volunteer"/>
  }
}

// `chosen` is the number of the study whose dates are showing.
view Planner(code: Code, edit chosen: Int?) {
  live active = diary.enrollments_of(register.roster, code)
    .filter(id => diary.standing(register.roster, id, register.today).is_active())
  live shown = @active.first_where(id => Int(id.study) == @chosen) else @active.first()

  if @shown is some(id) {
    <tabs.Tabs
      id="plans"
      aria-label="Studies"
      items={@active}
      selected={id}
      on.select={@chosen = Int(value.study)}
    >
      view label(tab) { {wording.title_of(register.roster, tab.study)} }
    </tabs.Tabs>
    <tabs.Panel id="plans" class="panel">
      <NextNight id={id}/>
      <Calendar id={id} key={id}/>
    </tabs.Panel>
  } else {
    <p class="empty">"{code} has no nights left to book."</p>
  }
}

view History(code: Code) {
  live rows = night_log.rows_of(register.roster, code)
  live columns = night_table.columns().filter(column => column.field != "code")
  live table = data_table.table(@rows, row => row.id, @columns, default_sort: "-date")

  if not @rows.is_empty() {
    <section class="panel">
      <h2>"Nights"</h2>
      <data_table.Table table={@table} label="Nights" cell={NightCell}/>
      if @table.page_count > 1 { <data_table.Footer table={@table}/> }
    </section>
  }
}

view Heading(code: Code) {
  var is_editing = false

  live note = register.roster.volunteers.get(code) else ""
  live has_nights = diary.nights_of(register.roster, code).any(night => night.status != :booked)

  <header>
    <hgroup>
      <h1>{code}</h1>
      <p>
        if @note.is_empty() { "Volunteer" } else { {@note} }
      </p>
    </hgroup>
    <menus.Menu class="ghost icon" aria-label="More for this volunteer">
      view label() { <Icon name={icons.ellipsis}/> }
      <menus.MenuItem on.click={@is_editing = true}>"Edit note"</menus.MenuItem>
      <menus.MenuItem disabled={@has_nights} on.click={commands.remove_volunteer(code)}>
        if @has_nights { "Can't be removed: has nights on record" } else { "Remove volunteer" }
      </menus.MenuItem>
    </menus.Menu>
    <JoinMenu code={code}/>
  </header>
  if @is_editing {
    <VolunteerForm code={code} on.close={@is_editing = false}/>
  }
}

view JoinMenu(code: Code) {
  live others = register.roster.studies.keys()
    .filter(study => not register.roster.enrollments.has(EnrollmentId { study, code }))

  <menus.Menu>
    view label() { <Icon name={icons.plus}/>"Join a study" }
    for study_id in @others key study_id {
      study = register.roster.studies.get(study_id) else continue
      open = study.place_count() - register.roster.fill_counts(study_id).sum()
      <menus.MenuItem
        disabled={open == 0}
        on.click={commands.join(EnrollmentId { study: study_id, code })}
      >
        "{study.title} " <small class="muted">{open.with_noun("open place", "open places")}</small>
      </menus.MenuItem>
    }
    if @others.is_empty() {
      <menus.MenuLink href="/studies">"There's none to join. Go to the studies."</menus.MenuLink>
    }
  </menus.Menu>
}
