// The paints and brushes to choose from.
import icons { Icon }
import widgets/dialog
import ../rules/camouflage { Pattern }
import ./brush { Width }
import ./icon_button { IconButton }
import ./stage
import ./swatch

// With no paint, a drag moves the view.
pub var paint: Pattern? = Pattern.soot
pub var width = Width.medium

// A trial locks the painting. The paint that was chosen is still there afterward.
pub live paint_to_use = if stage.is_trial_on { none } else { @paint }

pub fn choose(chosen: Pattern?) {
  if not stage.is_trial_on { @paint = chosen }
}

pub fn label_of(pattern: Pattern) -> Text {
  if pattern == :bark { "Wash" } else { pattern.label }
}

action ask_to_coat(pattern: Pattern) {
  skip if running

  if not stage.has_painted
      or await dialog.confirm(
        "Coat the whole trunk?",
        detail: "Your painting will be covered up.",
        accept: "Cover it up",
      ) {
    stage.send(:coat(pattern))
  }
}

pub view Paints() {
  <div role="group" aria-label="Paints">
    for pattern in Pattern.all {
      <Pot choice={pattern}><swatch.Blob pattern={pattern}/>{label_of(pattern)}</Pot>
    }
    <Pot choice={none}><Icon name={icons.hand} class="hand"/>"Move"</Pot>
  </div>
}

view Pot(choice: Pattern?, children: view()) {
  <button
    class="ghost pot"
    aria-pressed={@paint == choice}
    disabled={stage.is_trial_on}
    on.click={choose(choice)}
  >
    children()
  </button>
}

pub view Brushes() {
  <div role="group" aria-label="Brushes">
    for choice in Width.all {
      <button
        class="ghost icon"
        aria-label={choice.label}
        data-tip={choice.label}
        aria-pressed={@width == choice}
        on.click={@width = choice}
      >
        <span class="tip {choice.name}"></span>
      </button>
    }
    <IconButton
      label="Coat the whole trunk"
      icon={icons.paint_bucket}
      disabled={@paint_to_use is none}
      on.click={ask_to_coat(@paint else return)}
    />
  </div>
}
