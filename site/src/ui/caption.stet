// The line over the tree, which gives the time of day and says what's going on.
import icons { Icon }
import ../rules/day { Phase }
import ./display
import ./report
import ./stage

table story(phase: Phase) -> Str {
  :dawn    => "The birds wake, and look for the pattern that they caught last."
  :daytime => "Drag to paint the bark. Which moths will the birds see now?"
  :dusk    => "Each moth lands on five spots, and goes back to the one that hides it best."
  :night   => "The moths line up with the grain, and keep very still."
}

table trial_story(phase: Phase) -> Str {
  :dusk    => "Your moths fly up, and each tries five spots."
  :night   => "Your moths line up with the grain, and wait for dawn."
  :dawn    => "Six new birds wake. They have never caught a moth."
  :daytime => "The birds hunt until dusk. Startling a moth would disturb the trial."
}

table symbol(phase: Phase) -> icons.Drawing {
  :dawn    => icons.sunrise
  :daytime => icons.sun
  :dusk    => icons.sunset
  :night   => icons.moon
}

pub view Caption() {
  live phase = if stage.trial_outcome is none { day.phase(report.latest.time) } else { Phase.dusk }

  <header>
    <strong>
      <Icon name={symbol(@phase)}/>
      if stage.trial_outcome is not none {
        "Trial over"
      } else if stage.is_trial_on {
        "Trial, {@phase.name}"
      } else {
        "Day {day.number(report.latest.time)}, {@phase.name}"
      }
    </strong>
    <p>
      if display.eyes is some(species) {
        "The {species.label.lower_ascii()} can only make out the ringed moths. "
        <button class="link" on.click={display.toggle_eyes(species)}>"Use my own eyes"</button>
      } else if stage.trial_outcome is not none {
        "Dusk has come, and the moths have been counted."
      } else if stage.is_trial_on {
        {trial_story(@phase)}
      } else if @phase == :daytime and not stage.has_tapped {
        "{report.latest.tally.resting.with_commas()} moths are hiding on this tree. Tap it and see!"
      } else {
        {story(@phase)}
      }
    </p>
    <div
      class="sundial"
      style.width="{report.latest.time.floor_mod(day.length) / day.length * 100.0}%"
    ></div>
  </header>
}
