// A dialog goes at the first half of a double click or tap, so the second half would land on
// whatever was behind it. An unseen shield lies at that spot for a moment, and takes it instead.
import page

const longest_gap = 500ms

// In pixels from the window's top left corner.
var shielded: (F64, F64)? = none

action shield(x: F64, y: F64) {
  restart if running

  @shielded = (x, y)
  await sleep(longest_gap)
  @shielded = none
}

// Call this whenever a pointer is lifted, anywhere on the page.
pub fn watch(event: PointerEvent) {
  if page.exists("dialog[open]") { shield(event.client_x, event.client_y) }
}

// A press keeps it there, since a tap goes to whatever is under the finger as it lifts. It doesn't
// take the focus.
pub view Shield() {
  (x, y) = @shielded else return

  <div
    class="shield"
    style.left="{x}px"
    style.top="{y}px"
    on.pointerdown={shield(x, y)}
    on.mousedown={event.prevent_default()}
  ></div>
}
