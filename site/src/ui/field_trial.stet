// Starts a field trial, and shows it and then its result on a card over the tree.
import storage
import ../rules/outcome { Outcome, Score, Verdict }
import ../rules/plan { Plan }
import ./hand
import ./stage
import ./swatch

live saved_choices = storage.slot<Plan>("trial choices", plan.usual, area: :tab)
pub live last_choices = @saved_choices.value

var guess = Verdict.too_close

pub fn start(chosen: Plan, guessed: Verdict) {
  @saved_choices.set(chosen)
  @guess = guessed
  hand.let_go()
  stage.send(:begin_trial(chosen))
}

pub view Card() {
  running = stage.trial_plan else return

  if stage.trial_outcome is some(found) {
    <Result found={found} on.try_again={start(running.with_next_luck(), @guess)}/>
  } else {
    <UnderWay running={running}/>
  }
}

view UnderWay(running: Plan) {
  <section class="trial-card under-way" aria-label="Field trial">
    <p>
      <swatch.Moths batch={running.first}/>" against "<swatch.Moths batch={running.second}/>
      ", luck {running.luck}"
    </p>
    <button on.click={stage.send(:end_trial)}>"Stop"</button>
  </section>
}

// The card takes the focus, and not a button, which a key that's already on its way might press.
view Result(found: Outcome, on.try_again) {
  <section class="trial-card result" aria-label="The trial's result" tabindex="-1" autofocus>
    <hgroup>
      <h2>{found.headline()}</h2>
      if not found.is_disturbed { <p class="guess">"Your guess: "<b>{@guess.label()}</b></p> }
      <p class="remark">
        match found.verdict() {
          none => "A tap startled some moths, so this wasn't a fair test."
          some(verdict) if verdict == @guess => "You guessed right. Well done!"
          some(_) => "That isn't what you guessed, but now you've found out something new!"
        }
      </p>
    </hgroup>
    <Bar score={found.first}/>
    <Bar score={found.second}/>
    <footer>
      <small class="muted">"Luck {found.luck}"</small>
      <button on.click={on.try_again()}>"Try again"</button>
      <button class="primary" on.click={stage.send(:end_trial)}>"Back to the colony"</button>
    </footer>
  </section>
}

view Bar(score: Score) {
  (pattern, released) = (score.batch.pattern, score.batch.count)

  <div class="score">
    <strong><swatch.Wings pattern={pattern}/>" {pattern.label}"</strong>
    <strong class="percent">"{score.percent()}% survived"</strong>
    <progress max="100" value={score.percent()} aria-label="{pattern.label} moths that survived"/>
    <small>
      "{released.with_commas()} released, {score.eaten.with_commas()} eaten, "
      "{score.surviving.with_commas()} surviving"
    </small>
  </div>
}
