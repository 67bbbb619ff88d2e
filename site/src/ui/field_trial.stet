// Starts a field trial, and shows it on a card over the tree.
import storage
import ../rules/plan { Plan }
import ./stage
import ./swatch

live saved_choices = storage.slot<Plan>("trial choices", plan.usual, area: :tab)
pub live last_choices = @saved_choices.value

pub fn start(chosen: Plan) {
  @saved_choices.set(chosen)
  stage.send(:begin_trial(chosen))
}

pub view Card() {
  running = stage.trial_plan else return

  <section class="trial-card under-way" aria-label="Field trial">
    <p>
      <swatch.Moths batch={running.first}/>" against "<swatch.Moths batch={running.second}/>
      ", luck {running.luck}"
    </p>
    <button on.click={stage.send(:end_trial)}>"Stop"</button>
  </section>
}
