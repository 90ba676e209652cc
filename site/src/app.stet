// The page: the traffic and the painting, side by side.
import extra/panes { Pane, Panes }
import widgets/toasts
import widgets/tooltips
import ./inspector { Inspector }
import ./keys
import ./painting/easel { Easel }
import ./poster/form { PosterDialog }
import ./rules/draft { Draft }
import ./stage
import ./studio
import ./toolbar { Toolbar }
import ./tour
import ./traffic/board { Board }

// No other edit deals the tokens afresh.
claim never uses Draft.new except [studio.open, studio.begin_with, Draft.restore]
claim never uses Draft.restore except [studio.step_back, studio.step_forward]

const halves = [Pane { label: "Traffic", least: 160 }, Pane { label: "Painting", least: 160 }]

var is_upright = false

task follow_window {
  loop {
    (width, height) = Window.size()
    @is_upright = height > width
    await Window.wait_for(["resize"])
  }
}

fn begin_gesture() {
  tour.stop()
  studio.checkpoint()
}

fn press_key(event: KeyEvent) {
  // A drag has to end in the network that it began in.
  if easel.is_dragging or board.is_stroking { return }

  // The page hears keys from behind a dialog, if nothing in that has the focus.
  if form.is_open { return }

  // A key that's held down is one gesture, however often it repeats.
  if not event.repeat { begin_gesture() }
  keys.press(event)
}

view Page() {
  <div
    class="app dark"
    on.pointerdown={begin_gesture()}
    on.wheel={tour.stop()}
    on.keydown={press_key(event)}
  >
    <Toolbar/>
    if stage.has_gpu == false { <p class="alert danger">"This page needs WebGPU."</p> }
    <main>
      <Panes panes={halves} is_stacked={@is_upright}>
        view pane(index) {
          if index == 0 {
            <div class="traffic"><Board/><Inspector/></div>
          } else {
            <Easel/>
          }
        }
      </Panes>
    </main>
    <keys.Help/>
    <PosterDialog/>
    <toasts.ToastList/>
    <tooltips.Tooltips/>
  </div>
}
