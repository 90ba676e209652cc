// The page: the traffic and the painting, side by side.
import browser
import extra/panes { Pane, Panes }
import widgets/toasts
import ./inspector { Inspector }
import ./stage
import ./toolbar { Toolbar }
import ./traffic/board { Board }

const halves = [Pane { label: "Traffic", least: 160 }, Pane { label: "Painting", least: 160 }]

var is_upright = false

task follow_window {
  loop {
    (width, height) = Window.size()
    @is_upright = height > width
    await Window.wait_for(["resize"])
  }
}

view Page() {
  <div class="app dark">
    <Toolbar/>
    if stage.has_gpu == false { <p class="alert danger">"This page needs WebGPU."</p> }
    <main>
      <Panes panes={halves} is_stacked={@is_upright}>
        view pane(index) {
          if index == 0 {
            <div class="traffic"><Board/><Inspector/></div>
          } else {
            <div class="picture">
              <canvas
                id="painting"
                role="img"
                aria-label="The fractal that the tokens paint"
                on.mount={stage.paint_on(element)}
              ></canvas>
            </div>
          }
        }
      </Panes>
    </main>
    <toasts.ToastList/>
  </div>
}
