// The page. Its parts are in ui/, the world is in rules/, and the shaders are in picture/.
import icons { Icon }
import widgets/dialog
import widgets/tooltips
import ./ui/caption { Caption }
import ./ui/controls
import ./ui/cross
import ./ui/easel { Easel }
import ./ui/field_trial
import ./ui/icon_button { IconButton }
import ./ui/notebook { Notebook }
import ./ui/paint_box
import ./ui/stage
import ./ui/taps
import ./ui/trial_form { TrialForm }
import ./ui/undo

// No one's painting is wiped out unless they've said yes.
claim before stage.start_over() { dialog.confirm returned true }

claim before stage.send(command) {
  if command is :coat(_) and stage.has_painted { dialog.confirm returned true }
}

// A narrow window has no room for the notebook, so there it opens over the tree.
var is_notebook_open = false
var is_setting_up = false

fn set_up_trial() { (@is_notebook_open, @is_setting_up) = (false, true) }

view Page() {
  <main
    class="dark"
    on.keydown={controls.press(event)}
    on.keyup={cross.follow_shift(event)}
    on.pointerup={taps.hear_release_elsewhere(event)}
  >
    <Caption/>
    <Easel/>
    <field_trial.Card/>
    <div class="tools">
      <div class="shelf">
        <paint_box.Paints/>
        <undo.Button/>
      </div>
      <div class="shelf">
        <paint_box.Brushes/>
        <controls.Controls/>
        <IconButton
          class="open-notebook"
          label="Notebook"
          icon={icons.notebook_text}
          on.click={@is_notebook_open = true}
        />
      </div>
    </div>
    <aside><Notebook on.set_up_trial={set_up_trial()}/></aside>
    if @is_notebook_open {
      <dialog.Sheet side={:bottom} aria-label="Notebook" on.close={@is_notebook_open = false}>
        <button class="ghost icon close" aria-label="Close" on.click={@is_notebook_open = false}>
          <Icon name={icons.x}/>
        </button>
        <Notebook on.set_up_trial={set_up_trial()}/>
      </dialog.Sheet>
    }
    if @is_setting_up { <TrialForm on.close={@is_setting_up = false}/> }
    <tooltips.Tooltips/>
  </main>
}
