// The form on which a child chooses a trial's moths and luck number, and makes her guess.
import widgets/dialog
import ../rules/camouflage { Pattern }
import ../rules/outcome { Verdict }
import ../rules/plan { Batch, Plan }
import ./field_trial
import ./swatch

pub view TrialForm(on.close) {
  var first = field_trial.last_choices.first
  var second = field_trial.last_choices.second
  var luck = field_trial.last_choices.luck
  var guess: Verdict? = none

  live is_pair = @first.pattern != @second.pattern

  fn start() {
    guessed = @guess else return
    if not @is_pair { return }

    field_trial.start(Plan { first: @first, second: @second, luck: @luck }, guessed)
    on.close()
  }

  <dialog.Dialog aria-label="Set up a field trial" on.close={on.close()}>
    <form on.submit={start()}>
      <h2>"Which moth is safer on your painting?"</h2>
      <BatchFields place="First" batch={edit @first} on.new_pattern={@guess = none}/>
      <BatchFields place="Second" batch={edit @second} on.new_pattern={@guess = none}/>
      <label>
        "Luck number"
        <select aria-label="Luck number" value={edit @luck}>
          for number in 1..=99 { <option value={number}>"{number}"</option> }
        </select>
        <small>"The same painting, moths and luck number always give the same result."</small>
      </label>
      if @is_pair {
        <fieldset>
          <legend>"Your guess"</legend>
          for k, choice in [Verdict.safer(@first.pattern), :safer(@second.pattern), :too_close]
              key k {
            <label>
              <input
                type="radio"
                name="guess"
                checked={@guess == choice}
                on.change={@guess = choice}
              />
              {choice.label()}
            </label>
          }
        </fieldset>
      } else {
        <p class="alert warning" role="alert">"Choose two different patterns."</p>
      }
      <footer>
        <button type="button" on.click={on.close()}>"Cancel"</button>
        <button class="primary" disabled={not @is_pair or @guess is none}>"Start the trial"</button>
      </footer>
    </form>
  </dialog.Dialog>
}

view BatchFields(place: Str, edit batch: Batch, on.new_pattern) {
  <div class="batch-fields">
    <swatch.Wings pattern={@batch.pattern}/>
    <label>
      "{place} pattern"
      <select value={edit @batch.pattern} on.change={on.new_pattern()}>
        for pattern in Pattern.all { <option value={pattern.name}>{pattern.label}</option> }
      </select>
    </label>
    <label>
      "How many"
      <select aria-label="How many of the {place.lower_ascii()}" value={edit @batch.count}>
        for count in 50..=1200 by 50 { <option value={count}>{count.with_commas()}</option> }
      </select>
    </label>
  </div>
}
