// Remembers her clicks on everything but the tree. The first half of a double click may take away a
// button or a dialog, and the second half then lands on the tree behind it.

const double_click_ms = 500.0
const double_click_pixels = 20.0

var recent: List<PointerEvent> = []

// It goes by the release, since a disabled button has no click.
pub fn remember(release: PointerEvent) {
  @recent.retain(click => is_soon_after(release, click))
  @recent.push(release)
}

pub fn is_second_half(press: PointerEvent) -> Bool {
  @recent.any(click => is_soon_after(press, click) and is_near(press, click))
}

fn is_soon_after(event: PointerEvent, click: PointerEvent) -> Bool {
  event.time_stamp - click.time_stamp <= double_click_ms
}

fn is_near(event: PointerEvent, click: PointerEvent) -> Bool {
  (event.client_x - click.client_x).hypot(event.client_y - click.client_y) <= double_click_pixels
}
