// Who gets each key, what the shortcuts do, and the help that lists them.
import browser
import shading { Vec2, direction, vec2 }
import widgets/dialog
import widgets/shortcuts
import ./affine { Affine }
import ./painting/easel
import ./painting/lens
import ./poster/form
import ./settings
import ./studio
import ./traffic/board
import ./weights

pub table Action | keys: Str     | label: Str {
  undo           | "mod+z"       | "Undo"
  redo           | "mod+shift+z" | "Redo"
  surprise       | "n"           | "Make up a new pattern"
  slow_motion    | "s"           | "Slow motion"
  frames         | "f"           | "Show or hide the frames"
  delete         | "delete"      | "Cut the chosen link, or remove the chosen station"
  left           | "left"        | "Move the chosen frame left"
  right          | "right"       | "Move it right"
  up             | "up"          | "Move it up"
  down           | "down"        | "Move it down"
  turn_left      | "["           | "Turn it left"
  turn_right     | "]"           | "Turn it right"
  shrink         | "-"           | "Make it smaller"
  grow           | "="           | "Make it larger"
  narrow         | ","           | "Make it narrower"
  widen          | "."           | "Make it wider"
  lean_left      | "<"           | "Lean it left"
  lean_right     | ">"           | "Lean it right"
  mirror         | "m"           | "Mirror it"
  look_left      | "shift+left"  | "Look left in the painting"
  look_right     | "shift+right" | "Look right"
  look_up        | "shift+up"    | "Look up"
  look_down      | "shift+down"  | "Look down"
  help           | "?"           | "Help"
}

const commands = Action.all.map(id => shortcuts.Command { id, label: id.label, keys: id.keys })

// ## Who gets a key
//
// All keys come here, except those that are pressed in a dialog, and Space on a switch.

pub type Taker = typing | control | nobody | page

var listener = shortcuts.Listener()

pub fn taker_of(event: KeyEvent) -> Taker {
  // While there's typing to take back or to keep, Undo and Redo aren't meant for the network.
  if is_undo_or_redo(event) and weights.has_typing() { return :typing }

  // The arrows step a field or a slider in the panel, and mustn't move a frame too.
  if event.key.starts_with("Arrow") and is_in_panel_input(event) { return :control }

  // A frame's drag or a stroke has to end in the network that it began in.
  if easel.is_holding_frame or board.is_stroking { return :nobody }

  // The page hears keys from behind a dialog, if nothing in that has the focus.
  if form.is_open { return :nobody }

  :page
}

pub fn give(event: KeyEvent, taker: Taker) {
  match taker {
    :typing => {
      event.prevent_default()
      if is_for(event, :undo) { weights.take_back_typing() }
    }

    // A control's own use of a key is up to the browser.
    :control | :nobody => {}

    // The listener leaves a text field all its keys, but Undo and Redo are the network's by now.
    :page => {
      in_text_field = event.in_text_field and not is_undo_or_redo(event)
      if @listener.press(KeyEvent { ..event, in_text_field }, commands) is some(id) {
        run(id, event.repeat)
      }
    }
  }
}

fn is_for(event: KeyEvent, id: Action) -> Bool { shortcuts.keys_of(event) == id.keys }

fn is_undo_or_redo(event: KeyEvent) -> Bool { is_for(event, :undo) or is_for(event, :redo) }

fn is_in_panel_input(event: KeyEvent) -> Bool {
  browser.event_of(event.handle)?.target?.as<Element>()?.matches(".inspector input") == true
}

// ## What the shortcuts do

fn run(id: Action, is_repeat: Bool) {
  match id {
    :undo => studio.step_back()
    :redo => studio.step_forward()
    :surprise => if not is_repeat { studio.open_surprise() }
    :slow_motion => settings.flip(:slow_motion)
    :frames => settings.flip(:frames)
    :delete => delete_selection()
    :left => shift(vec2(-0.02, 0))
    :right => shift(vec2(0.02, 0))
    :up => shift(vec2(0, -0.02))
    :down => shift(vec2(0, 0.02))
    :turn_left => turn(direction(-0.03))
    :turn_right => turn(direction(0.03))
    :shrink => shrink()
    :grow => turn(vec2(1.02, 0))
    :narrow => widen(-0.01)
    :widen => widen(0.01)
    :lean_left => lean(-0.03)
    :lean_right => lean(0.03)
    :mirror => reshape(shape => Affine { ..shape, across: -shape.across })
    :look_left => lens.pan(vec2(-0.1, 0))
    :look_right => lens.pan(vec2(0.1, 0))
    :look_up => lens.pan(vec2(0, -0.1))
    :look_down => lens.pan(vec2(0, 0.1))
    :help => show_help()
  }
}

fn delete_selection() {
  match studio.selection {
    :nothing => {}
    :link(link) => studio.set_weight(link, 0)
    :station(id) => studio.remove_station(id)
  }
}

fn shift(distance: Vec2) {
  reshape(shape => Affine { ..shape, center: shape.center + distance })
}

// Rounding can take a frame at the limit just past it, so that one gives up a little of its size.
fn turn(by: Vec2) {
  reshape(shape => {
    turned = shape.turned(by)
    if turned.to_frame() is none { shape.turned(by * 0.9998) } else { turned }
  })
}

// This stops at 1% of the canvas. Much smaller, and a step back up would be lost in rounding.
fn shrink() {
  reshape(shape => if shape.scale() > 0.01 { shape.turned(vec2(1 / 1.02, 0)) } else { shape })
}

// This stops short of no width at all, which would leave no direction to widen in.
fn widen(extra: F32) {
  reshape(shape => {
    if shape.across.length() + extra < 0.001 { return shape }
    Affine { ..shape, across: shape.across + shape.across.normalize_or_zero() * extra }
  })
}

fn lean(angle: F32) {
  reshape(shape => Affine { ..shape, down: shape.down.rotate(direction(angle)) })
}

// Changes the chosen frame, unless it would no longer shrink.
fn reshape(change: fn(Affine) -> Affine) {
  :station(id) = studio.selection else return
  frame = change(Affine.of_station(studio.network, id)).to_frame() else return
  studio.set_frame(id, frame)
}

// ## Help

var shows_help = false

pub fn show_help() { @shows_help = true }

pub view Help() {
  if not @shows_help { return }
  <dialog.Dialog aria-label="Help" on.close={@shows_help = false}>
    <h2>"How it works"</h2>
    <p>"The routes that you allow decide which fractal is painted."</p>
    <p>
      "Each of 100,000 tokens carries a position on the canvas. A station squeezes the whole canvas "
      "into its frame, so a token that passes it lands inside that frame, and stamps a dot there. "
      "The dot's color comes from the last few stations that the token passed."
    </p>
    <p>
      "Links decide which station can follow which, and their weights decide how often. Most tokens "
      "race, and blur into threads. The bright beads are the few that are strolling."
    </p>
    <details><summary>"Keys"</summary><shortcuts.Sheet commands={commands}/></details>
    <footer><button on.click={@shows_help = false}>"Close"</button></footer>
  </dialog.Dialog>
}
