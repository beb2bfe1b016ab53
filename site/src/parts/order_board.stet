// A study's orders, each with the volunteers who fill it and the places that are open.
import icons { Icon }
import ../addresses
import ../register
import ../rules/balance { Member }
import ../rules/study { Study, StudyId }
import ./conditions { Sequence }

pub view OrderBoard(id: StudyId, study: Study) {
  live members = balance.members(register.roster, id)
  live least_filled = register.roster.least_filled(id)

  <ol class="board" aria-label="Orders">
    for order in 0..study.order_count() {
      seated = @members.filter(member => member.enrollment.fills(order))
      <li class="order">
        <span class="order-name">"Order {order + 1}"</span>
        <Sequence study={study} order={order}/>
        <div class="seats">
          for member in seated { <Seat member={member} study={study}/> }
          <OpenSeats
            count={study.places_per_order - seated.size}
            is_next={@least_filled.has(order)}
          />
        </div>
      </li>
    }
  </ol>
}

view Seat(member: Member, study: Study) {
  live completed = member.enrollment.completed_count()
  live summary = "{@completed} of {study.night_count()} nights completed"

  <a
    class="seat"
    href={addresses.calendar_of(member.id)}
    aria-label="{member.id.code}, {@summary}"
    data-tip={@summary}
  >
    <span class="seat-code">
      {member.id.code}
      if member.enrollment.has_started() { <Icon name={icons.lock}/> }
    </span>
    <span class="pips">
      for step, condition in study.sequence(member.enrollment.order) key step {
        <span
          class="pip condition-{condition}"
          class.done={member.enrollment.has_completed(step)}
        ></span>
      }
    </span>
  </a>
}

// A large study's open places would bury its volunteers, so past a few they're only counted.
view OpenSeats(count: Int, is_next: Bool) {
  if count > 0 {
    <span class="seat open" class.next={is_next}>
      if is_next { "Fills next" } else { "Open" }
    </span>
  }
  if count > 4 {
    <span class="seat open">"{count - 1} more"</span>
  } else {
    for _ in 1..max(count, 1) { <span class="seat open">"Open"</span> }
  }
}
