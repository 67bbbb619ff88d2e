// Which presses count as taps, and the count that a tap shows. Two rules each go by half a second.
// One is about a press after a click elsewhere, and the other about a tap after a tap.
import shading { Vec2 }
import ./camera
import ./stage { Finding }

// The first half of a double click may take away a button or a dialog, and the second half then
// lands on the tree behind it. That's no tap. The distance is on the screen.
const double_click_ms = 500.0
const double_click_pixels = 20.0

// Taps that come this close together are one tap. Otherwise the second click of two would find the
// moths gone, and say so before anyone had read the count. The distance is on the trunk.
const flurry_gap_ms = 500.0
const flurry_radius: F32 = 45.0

// `place` is that of its first tap.
data Flurry { place: Vec2, latest_ms: F64 }

var clicks_elsewhere: List<PointerEvent> = []
var flurry: Flurry? = none

// An event doesn't say what it landed on. So the tree keeps its own releases from bubbling, and any
// that reaches the top of the page is a click elsewhere.
pub fn hear_release_on_tree(release: PointerEvent) { release.stop_propagation() }

// It goes by the release, since a disabled button has no click.
pub fn hear_release_elsewhere(release: PointerEvent) {
  @clicks_elsewhere.retain(click => is_soon_after(release, click))
  @clicks_elsewhere.push(release)
}

// Whether a press on the tree will be a tap, if it lifts without having moved or picked up a moth.
pub fn may_tap(press: PointerEvent) -> Bool {
  press.button == 0
    and not @clicks_elsewhere.any(click => is_soon_after(press, click) and is_near(press, click))
}

fn is_soon_after(event: PointerEvent, click: PointerEvent) -> Bool {
  event.time_stamp - click.time_stamp <= double_click_ms
}

fn is_near(event: PointerEvent, click: PointerEvent) -> Bool {
  (event.client_x - click.client_x).hypot(event.client_y - click.client_y) <= double_click_pixels
}

// Taps at a pixel of the canvas, for a pointer or for T, unless this only adds to a flurry.
pub fn tap(x: F64, y: F64, now_ms: F64) {
  place = camera.in_view.place_at(x, y)
  if @flurry is some(flurry)
      and now_ms - flurry.latest_ms < flurry_gap_ms
      and (place - flurry.place).length() < flurry_radius {
    @flurry = Flurry { ..flurry, latest_ms: now_ms }
  } else {
    @flurry = Flurry { place, latest_ms: now_ms }
    stage.send(:tap(place, x, y))
  }
}

pub view Count() {
  <div role="status">
    if stage.finding is some(found) {
      <Found key={"{found.x} {found.y} {found.moths}"} found={found}/>
    }
  </div>
}

view Found(found: Finding) {
  <p class="found" style.--x="{found.x}px" style.--y="{found.y}px">
    if found.moths == 0 { "None here" } else { "{found.moths.with_noun("moth", "moths")}!" }
  </p>
}
