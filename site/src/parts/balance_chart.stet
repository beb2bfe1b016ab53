// Shows how even a study is, and what would make it more so.
import ../commands
import ../register
import ../rules/balance { Evenness }
import ../rules/study { Study, StudyId }
import ../wording

table label(evenness: Evenness) -> Str {
  :empty       => "Nobody yet"
  :even        => "Balanced"
  :nearly_even => "Within one"
  :uneven      => "Uneven"
}

table advice(evenness: Evenness) -> Str {
  :empty       => "Each night's conditions will show here as volunteers join."
  :even        => "Every order has the same number of volunteers."
  :nearly_even => "The orders are as even as this many volunteers can make them."
  :uneven      => "Dropouts have left some orders behind. Newcomers will fill those first."
}

pub view EvennessBadge(id: StudyId) {
  live evenness = balance.evenness(register.roster.fill_counts(id))

  <span class="badge" class.success={@evenness == :even} class.warning={@evenness == :uneven}>
    {label(@evenness)}
  </span>
}

pub view BalanceChart(id: StudyId, study: Study) {
  live fill_counts = register.roster.fill_counts(id)
  live evenness = balance.evenness(@fill_counts)

  <p class="advice"><EvennessBadge id={id}/>" {advice(@evenness)}"</p>
  if balance.helpful_move(register.roster, id, register.today) is some(move) {
    <div class="suggestion">
      <span>"{move.id.code} hasn't started, so could even things out now."</span>
      <button class="small" on.click={commands.move(move.id, move.to)}>
        "Move {move.id.code} to order {move.to + 1}"
      </button>
    </div>
  }
  if @evenness != :empty {
    <figure>
      for night in 0..study.night_count() {
        <NightBar
          night={night}
          study={study}
          counts={balance.condition_counts(study, @fill_counts, night)}
        />
      }
      <figcaption>
        "Volunteers under each condition, night by night. In a balanced study the bars line up."
      </figcaption>
    </figure>
  }
}

view NightBar(night: Size, study: Study, counts: List<Int>) {
  <div class="night-bar">
    <span class="muted">"Night {night + 1}"</span>
    <div class="shares">
      for condition, count in counts if count > 0 key condition {
        <span
          class="condition-{condition}"
          style.flex-grow={count}
          data-tip="{study.conditions[condition]}: {count}"
        >
          <b>{wording.letter(condition)}</b>" {count}"
        </span>
      }
    </div>
  </div>
}
