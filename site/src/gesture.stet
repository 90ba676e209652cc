// Whether a drag, a held key or a long scroll is going on. Work that can't be done at every step
// waits for its end.
import browser

var is_dragging = false
var is_key_repeating = false
var wheel_turns = 0

// A few notches of a wheel are like taps of a key, but a trackpad sends a long stream.
pub live is_going_on = @is_dragging or @is_key_repeating or @wheel_turns > 8

// These capture the events, since some controls keep theirs from the page. A drag is told by its
// moves, since a press that opens the browser's menu is never seen to end.
task follow_gestures {
  window.on_pointermove(event => @is_dragging = event.buttons != 0, capture: true)
  window.on_pointerup(_ => @is_dragging = false, capture: true)
  window.on_pointercancel(_ => @is_dragging = false, capture: true)
  window.on_keydown(event => @is_key_repeating = event.repeat, capture: true)
  window.on_keyup(_ => @is_key_repeating = false, capture: true)
  window.on_wheel(_ => count_wheel_turn(), capture: true, passive: true)
}

// Nothing but a pause says that a wheel has stopped.
action count_wheel_turn() {
  restart if running

  @wheel_turns += 1
  await sleep(150ms)
  @wheel_turns = 0
}
