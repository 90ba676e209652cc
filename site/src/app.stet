// The page: the traffic and the painting, side by side.
import extra/panes { Pane, Panes }
import widgets/toasts
import widgets/tooltips
import ./device
import ./inspector { Inspector }
import ./keys
import ./painting/easel { Easel }
import ./poster/form { PosterDialog }
import ./rules/draft { Draft }
import ./stage  // Nothing calls it, but this starts its task.
import ./studio
import ./toolbar { Toolbar }
import ./tour
import ./traffic/board { Board }
import ./weights

// No other edit deals the tokens afresh.
claim never uses Draft.new except [studio.open, studio.begin_with, Draft.restore]
claim never uses Draft.restore except [studio.step_back, studio.step_forward]

const halves = [Pane { label: "Traffic", least: 160 }, Pane { label: "Painting", least: 160 }]

var is_upright = false

task follow_window {
  loop {
    (width, height) = Window.size()
    @is_upright = height > width
    await Window.wait_for(["resize"])
  }
}

// ## Where a step of Undo begins
//
// All the edits between two checkpoints are one step. So there's a checkpoint as each gesture
// begins, and studio.stet makes its own for opening a pattern, Undo and Redo.

fn press_pointer() {
  tour.stop()
  studio.checkpoint()
}

// A key that's held down is one gesture, however often it repeats.
fn press_key(event: KeyEvent) {
  taker = keys.taker_of(event)
  if not event.repeat and taker == :page { tour.stop() }
  if not event.repeat and taker is :page | :control { studio.checkpoint() }
  keys.give(event, taker)
}

// A click confirms a typed weight only after its own gesture has begun, so the two are parted here.
fn lose_focus(event: BasicEvent) {
  if weights.is_in_field(event.handle) { studio.checkpoint() }
}

// ## The page

view Page() {
  <div
    class="app dark"
    on.pointerdown={press_pointer()}
    on.wheel={tour.stop()}
    on.keydown={press_key(event)}
    on.focusout={lose_focus(event)}
  >
    <Toolbar/>
    if device.has_gpu == false { <p class="alert danger">"This page needs WebGPU."</p> }
    <main>
      <Panes panes={halves} is_stacked={@is_upright}>
        view pane(index) {
          if index == 0 {
            <div class="traffic"><Board/><Inspector/></div>
          } else {
            <Easel/>
          }
        }
      </Panes>
    </main>
    <keys.Help/>
    <PosterDialog/>
    <toasts.ToastList/>
    <tooltips.Tooltips/>
  </div>
}
