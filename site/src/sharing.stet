// Keeps the network and the view in the page's address, so that they outlast a reload and can be
// sent to someone.
import browser
import router
import widgets/toasts
import ./gesture
import ./painting/bookmark
import ./painting/lens
import ./recipe
import ./settings
import ./studio
import ./tour
import ./viewport { whole_canvas }

task open_from_address {
  text = router.query("network") else return
  if recipe.parse(text) is some(network) {
    tour.stop()
    studio.begin_with(network)
    open_view()
  } else {
    toasts.show("The network in this address couldn't be read.", kind: :warning)
  }
}

fn open_view() {
  text = router.query("view") else return
  if bookmark.parse(text) is some(sight) {
    lens.return_to(sight)
  } else {
    toasts.show("The view in this address couldn't be read.", kind: :warning)
  }
}

task keep_in_address {
  run while not settings.is_on(:tour)
  restart on studio.network, lens.sight, gesture.is_going_on

  if gesture.is_going_on { update_address_soon() } else { update_address() }
}

// Browsers limit how often the address may change, so a gesture that goes on has to pause first.
// It's an action so that it still finishes if the tour starts meanwhile.
action update_address_soon() {
  restart if running

  await sleep(500ms)
  update_address()
}

fn update_address() {
  text = recipe.write(studio.network)
  sight: Text? = if lens.sight == whole_canvas { none } else { bookmark.write(lens.sight) }
  if router.query("network") == text and router.query("view") == sight { return }
  if sight is some(written) {
    router.replace("?network={text}&view={written}")
  } else {
    router.replace("?network={text}")
  }
}

pub action copy_address() {
  skip if running

  update_address()
  was_copied = await Clipboard.write(window.location.href)
  toasts.show(if was_copied { "The address is copied." } else { "Copy it from the address bar." })
}
