// Tells the second half of a double tap from a tap that was meant. Stet drops it by itself only if
// the page answers the first half quickly, so this goes by when the finger made each tap.
//
// It hears a tap's pointerup and mouseup, since a pointerdown or a click doesn't leave a dialog.
import browser

const reach_px = 60.0
const pause_ms = 500.0

data Tap { x: F64, y: F64, time: F64 }

var last: Tap? = none
var is_finger = false
var is_repeat = false

// When the page caught up with the latest tap that wasn't a repeat.
var answered_at = 0.0

pub fn hear_pointerup(lift: PointerEvent) {
  @is_finger = lift.touch or lift.pen
  @is_repeat = @is_finger and @last is some(tap) and repeats(lift, tap)
}

fn repeats(lift: PointerEvent, tap: Tap) -> Bool {
  (dx, dy) = (lift.client_x - tap.x, lift.client_y - tap.y)
  dx * dx + dy * dy <= reach_px * reach_px
    and (time_answer.running or lift.time_stamp < max(tap.time, @answered_at) + pause_ms)
}

// The click comes with this, so the next frame has the page's answer. A pointerup may be earlier.
pub fn hear_mouseup(lift: PointerEvent) {
  if not @is_finger { return }
  @last = Tap { x: lift.client_x, y: lift.client_y, time: lift.time_stamp }
  if not @is_repeat { time_answer() }
}

action time_answer() {
  restart if running

  // On a slow phone, the frame's own time can be from before the page began on the tap.
  _ = await Window.next_frame()
  @answered_at = window.performance.now()
}

// A click that's made with the keyboard has no count.
pub fn is_second_tap(click: PointerEvent) -> Bool { @is_repeat and click.click_count > 0 }
