// Draws a study's conditions. Each has a letter and a color, which are the same on every screen.
import ../rules/study { Study }
import ../wording

pub view Letter(condition: Size, ...span) {
  <span class="letter condition-{condition}" ...>{wording.letter(condition)}</span>
}

pub view Sequence(study: Study, order: Size, ...span) {
  <span class="sequence" ...>
    for condition in study.sequence(order) {
      <Letter condition={condition} data-tip={study.conditions[condition]}/>
    }
  </span>
}

pub view Legend(study: Study) {
  <ul class="legend" aria-label="Conditions">
    for condition, name in study.conditions key condition {
      <li><Letter condition={condition}/>" {name}"</li>
    }
  </ul>
}

pub view OutOfOrder() {
  <span class="badge warning" data-tip="Slept after a condition that comes later in the order">
    "Out of order"
  </span>
}
