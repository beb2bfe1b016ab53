// What a first visit shows, while the register is empty.
import icons { Icon }
import ../register
import ../rules/study { Study }
import ./conditions { Letter }
import ./study_form { StudyForm }

const sample = Study {
  title: "",
  conditions: ["Darkness", "Dim light", "Noise", "Warmth"],
  rest: 3,
  places_per_order: 1,
}

pub view Welcome() {
  var is_adding = false

  <div class="hero dark starry">
    <div class="pitch">
      <h1>"Every order balanced." <br/> "Every volunteer rested."</h1>
      <p>
        "A register for sleep studies in which each volunteer spends a night under each condition. "
        "It keeps the orders even as people drop out, rebook or join other studies."
      </p>
      <div class="row">
        <button class="moon" on.click={register.load_example()}>"Explore an example"</button>
        <button on.click={@is_adding = true}>"Create your first study"</button>
      </div>
    </div>
    <figure>
      <div class="square" role="img" aria-label="Four balanced orders of four conditions">
        for order in 0..sample.order_count() {
          for condition in sample.sequence(order) { <Letter condition={condition}/> }
        }
      </div>
      <figcaption>
        "Each condition falls once on each night, and follows each other one once."
      </figcaption>
    </figure>
  </div>
  <div class="promises">
    <div>
      <Icon name={icons.scale}/>
      <h2>"Balanced orders"</h2>
      <p>"Each newcomer gets one of the least filled orders, and a dropout's place opens again."</p>
    </div>
    <div>
      <Icon name={icons.calendar_check}/>
      <h2>"Safe dates"</h2>
      <p>
        "A volunteer's calendar offers only the nights that keep the rest gaps of all their studies."
      </p>
    </div>
    <div>
      <Icon name={icons.lock}/>
      <h2>"An honest record"</h2>
      <p>
        "An order is fixed after the first night, and a spoiled night is repeated, never counted."
      </p>
    </div>
  </div>
  <p class="muted small-print">
    "Nothing leaves this browser. Use Backups to save the register to a file, or to bring one here."
  </p>
  if @is_adding { <StudyForm on.close={@is_adding = false}/> }
}
