// Keeps the painting in the tab's storage, so that it outlasts a reload.
import storage
import ../rules/bark { Bark, Painting }
import ./frames { Frame }

// Saving is too slow for every frame, so it waits until the brush has been still for this long.
const delay_ms = 300.0

// Each tab keeps its own painting, so two can't save over each other.
live slot = storage.slot<Painting?>("painting", none, area: :tab)
pub live painting = @slot.value

fn save(wall: Bark) { @slot.set(wall.painting()) }

pub fn forget() { @slot.set(none) }

// `due_ms` is none while there's nothing to save.
pub type Saver { changes_seen: Int, due_ms: F64? = none }

pub fn Saver.new(wall: Bark) -> Saver { Saver { changes_seen: wall.changes } }

// An Undo stops the brush, so there's nothing to wait for after one. Nor can a save wait for a
// frame that may never come.
pub fn Saver.keep_up(edit self, wall: Bark, frame: Frame, ended_with_undo: Bool) {
  if wall.changes != @changes_seen {
    @changes_seen = wall.changes
    @due_ms = if ended_with_undo { frame.time_ms } else { frame.time_ms + delay_ms }
  }

  if @due_ms is some(due) and (frame.time_ms >= due or frame.may_be_last) {
    save(wall)
    @due_ms = none
  }
}
