// Keeps the network in the page's address, so that it outlasts a reload and can be sent to someone.
import browser
import router
import widgets/toasts
import ./recipe
import ./settings
import ./studio
import ./tour

task open_from_address {
  text = router.query("network") else return
  if recipe.parse(text) is some(network) {
    tour.stop()
    studio.begin_with(network)
  } else {
    toasts.show("The network in this address couldn't be read.", kind: :warning)
  }
}

var is_dragging = false
var is_key_repeating = false
live is_mid_gesture = @is_dragging or @is_key_repeating

// These capture the events, since some controls keep theirs from the page. A drag is told by its
// moves, since a press that opens the browser's menu is never seen to end.
task follow_gestures {
  window.on_pointermove(event => @is_dragging = event.buttons != 0, capture: true)
  window.on_pointerup(_ => @is_dragging = false, capture: true)
  window.on_pointercancel(_ => @is_dragging = false, capture: true)
  window.on_keydown(event => @is_key_repeating = event.repeat, capture: true)
  window.on_keyup(_ => @is_key_repeating = false, capture: true)
}

task keep_in_address {
  run while not settings.is_on(:tour)
  restart on studio.network, @is_mid_gesture

  if @is_mid_gesture { update_address_soon() } else { update_address() }
}

// Browsers limit how often the address may change, so a gesture that goes on has to pause first.
// It's an action so that it still finishes if the tour starts meanwhile.
action update_address_soon() {
  restart if running

  await sleep(500ms)
  update_address()
}

fn update_address() {
  text = recipe.write(studio.network)
  if router.query("network") != text { router.replace("?network={text}") }
}

pub action copy_address() {
  skip if running

  update_address()
  was_copied = await Clipboard.write(window.location.href)
  toasts.show(if was_copied { "The address is copied." } else { "Copy it from the address bar." })
}
