// The fields for a station's weights. What's typed in one is either confirmed or taken back.
import browser
import ./rules/links { Link, StationId }
import ./studio
import ./words { name }

pub view Weights(from: StationId) {
  <div class="weights" key={@touches}>
    <span class="muted">"Weights to"</span>
    for to in studio.network.ids() {
      <label>{name(to)}<WeightField link={Link { from, to }}/></label>
    }
  </div>
}

view WeightField(link: Link) {
  <input
    id="weight-{link.to}"
    type="number"
    min="0"
    max={links.heaviest}
    aria-label="Weight to {name(link.to)}"
    value={studio.network.links.weight(link)}
    on.mount={follow(element, link)}
    on.change={studio.set_weight(link, value)}
  />
}

pub fn is_in_field(event: EventHandle) -> Bool {
  browser.event_of(event)?.target?.as<Element>()?.matches(".weights input") == true
}

// ## Typing

// What's typed can be the same as the weight, so the text alone doesn't tell if one `has_typed`.
data Visit { field: HTMLInputElement, link: Link, has_typed: Bool }

// The field that last had the focus.
var latest: Visit? = none

fn follow(field: HTMLInputElement, link: Link) {
  field.on_focus(event => note(field, link, event))
  field.on_input(event => note(field, link, event))
  field.on_change(event => note(field, link, event))
  field.on_keydown(event => if event.key == "Enter" { note(field, link, event) })

  // The browser has its own history of the field, which knows nothing of the network's.
  field.on_beforeinput(event => {
    if event.input_type.starts_with("history") { event.prevent_default() }
  })
}

// Only typing sends an InputEvent. Each of the other events ends the typing, and so does the plain
// Event that's sent when an arrow steps the weight.
fn note(field: HTMLInputElement, link: Link, event: Event) {
  @latest = Visit { field, link, has_typed: event.as<InputEvent>() is not none }
}

// Whether the focus is in a field whose text hasn't been confirmed, or has been refused.
pub fn has_typing() -> Bool {
  visit = @latest else return false
  visit.field.matches(":focus")
    and (visit.has_typed or visit.field.value.to_int() != studio.network.links.weight(visit.link))
}

// Until it's blurred, the browser goes on comparing the field with its text before the typing.
pub fn take_back_typing() {
  visit = @latest else return
  visit.field.value = "{studio.network.links.weight(visit.link)}"
  visit.field.blur()
  visit.field.focus()
}

// ## Confirming by touch
//
// The browser confirms a field at Enter, or when the focus leaves it. But a finger on a picture
// doesn't take the focus away, as a mouse does.

// How many touches have confirmed a field. Each one replaces the fields with fresh ones.
var touches = 0

// This captures the press, since what a picture does with it may remove the field.
task follow_touches {
  window.on_pointerdown(event => {
    is_on_picture = event.target?.as<Element>()?.closest(".picture") is not none
    if event.pointer_type != "mouse" and is_on_picture { confirm_and_leave() }
  }, capture: true)
}

// Stet says why it refused a text once the field is removed, but not if code only blurs it.
action confirm_and_leave() {
  skip if running

  field = document.query_selector(".weights :focus") else return
  Window.report_change(field.id)
  await next_draw()
  @touches += 1
}
