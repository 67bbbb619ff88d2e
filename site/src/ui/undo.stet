// Undo's button, and what that and its keys do.
import icons
import ./icon_button { IconButton }
import ./pointer
import ./stage

live is_enabled = stage.can_undo and not stage.is_trial_on

pub fn take_back() {
  if not @is_enabled { return }

  pointer.drop_brush()
  stage.send(:undo)
}

pub view Button() {
  <IconButton label="Undo" icon={icons.undo_2} disabled={not @is_enabled} on.click={take_back()}/>
}
