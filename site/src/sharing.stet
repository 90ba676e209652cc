// Keeps the network in the page's address, so that it outlasts a reload and can be sent to someone.
import browser
import router
import widgets/toasts
import ./gesture
import ./recipe
import ./settings
import ./studio
import ./tour

task open_from_address {
  text = router.query("network") else return
  if recipe.parse(text) is some(network) {
    tour.stop()
    studio.begin_with(network)
  } else {
    toasts.show("The network in this address couldn't be read.", kind: :warning)
  }
}

task keep_in_address {
  run while not settings.is_on(:tour)
  restart on studio.network, gesture.is_going_on

  if gesture.is_going_on { update_address_soon() } else { update_address() }
}

// Browsers limit how often the address may change, so a gesture that goes on has to pause first.
// It's an action so that it still finishes if the tour starts meanwhile.
action update_address_soon() {
  restart if running

  await sleep(500ms)
  update_address()
}

fn update_address() {
  text = recipe.write(studio.network)
  if router.query("network") != text { router.replace("?network={text}") }
}

pub action copy_address() {
  skip if running

  update_address()
  was_copied = await Clipboard.write(window.location.href)
  toasts.show(if was_copied { "The address is copied." } else { "Copy it from the address bar." })
}
