// Decides what a press on the map is: a click or a stroke, which go to the hand, or a pan. Each
// `at` is the point of the picture that's under the event's pointer.
import shading { Vec2 }
import extra/gestures { Motion }
import ./hand

// - In a `hover`, nothing is down.
// - A `touch` is a finger that has just landed. It may be the first of a pinch, so it does nothing
//   until it moves or lifts.
// - With `tool`, the hand has pressed. That's a click until the pointer leaves the spot, and then
//   it's a stroke.
// - A `pan` is made by the right or middle button or by two fingers, and lasts until all are up.
type Gesture = hover | touch(at: Vec2, seconds: F64) | tool | pan

var gesture = Gesture.hover

// This counts the pointers that are down, and gives no motion for one until it has left its spot.
var pointers = gestures.Pointers.new()

// A storm can be held still, so it also takes a finger that has rested for this long.
const resting_seconds = 0.3

pub fn press(event: PointerEvent, at: Vec2) {
  @pointers.press(event)
  if event.button != 0 or @pointers.count() > 1 {
    @gesture = :pan
    hand.release()
  } else if event.touch {
    @gesture = :touch(at, 0)
  } else {
    @gesture = :tool
    hand.press(at)
  }
}

// Returns how far to move the map, if this is a pan.
pub fn move(event: PointerEvent, at: Vec2) -> Motion? {
  motion = @pointers.move(event)
  match (@gesture, motion) {
    (:hover, _) => hand.move(at)
    (:pan, some(_)) => return motion
    (:touch(_, _) | :tool, some(_)) => {
      press_touch()
      hand.move(at)
    }
    (:touch(_, _), none) => {}

    // A click that slips a little builds nothing more, but a storm follows the least move.
    (:tool | :pan, none) => if hand.tool == :storm { hand.move(at) }
  }

  none
}

pub fn lift(event: PointerEvent, at: Vec2) {
  is_click = @pointers.lift(event)
  if is_click { press_touch() }
  let_go()

  // The tower that was under the pointer may have gone.
  hand.move(at)
}

pub fn cancel(event: PointerEvent) {
  @pointers.cancel(event)
  let_go()
}

// Call this once a frame, with the time that has passed.
pub fn rest(seconds: F64) {
  :touch(at, earlier) = @gesture else return
  @gesture = :touch(at, earlier + seconds)
  if hand.tool == :storm and earlier + seconds >= resting_seconds { press_touch() }
}

// If a finger has been waiting, it's no pinch, and presses where it landed. A storm makes up for
// the wait, since a tap lets go of it before the next frame.
fn press_touch() {
  :touch(at, seconds) = @gesture else return
  @gesture = :tool
  hand.press(at)
  hand.pull_storm(seconds)
}

// Any pointer that's still down may go on panning, but can no longer press.
fn let_go() {
  hand.release()
  if @pointers.count() == 0 { @gesture = :hover } else if @gesture is not :pan { @gesture = :tool }
}
