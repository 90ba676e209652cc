// The switches over the painting, which change how it's watched but not the network.

pub table Switch | label: Str    | tip: Str {
  frames         | "Frames"      | "Show the stations' frames"
  slow_motion    | "Slow motion" | "Watch all the tokens take one hop at a time"
  breeze         | "Breeze"      | "Let the frames sway"
  tour           | "Tour"        | "Show one pattern after another"
}

var switched_on: List<Switch> = [:frames, :tour]

pub fn is_on(switch: Switch) -> Bool { @switched_on.has(switch) }

pub fn turn_off(switch: Switch) { @switched_on.retain(other => other != switch) }

pub fn flip(switch: Switch) {
  if is_on(switch) { turn_off(switch) } else { @switched_on.push(switch) }
}

pub view Switches() {
  // Using a switch doesn't count as a touch, which would end the tour.
  <div
    class="switches"
    on.pointerdown={event.stop_propagation()}
    on.keydown.space={event.stop_propagation()}
  >
    for switch in Switch.all {
      <label data-tip={switch.tip}>
        <input type="checkbox" role="switch" checked={is_on(switch)} on.change={flip(switch)}/>
        {switch.label}
      </label>
    }
  </div>
}
