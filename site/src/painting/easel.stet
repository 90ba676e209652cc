// The painting's canvas, and the stations' frames that are dragged over it.
import browser
import icons { Icon }
import shading { Vec2, vec2 }
import extra/gestures
import ../affine { Affine }
import ../device
import ../rules/frame { Frame }
import ../rules/links { StationId }
import ../rules/reach
import ../settings
import ../studio
import ../viewport { whole_easel }
import ../words
import ./grip { Grip }
import ./layout
import ./lens
import ./letters
import ./stacking

// A frame is dragged from how it was at the `start`, when the pointer was at `from`.
data Drag {
  id: StationId,
  grip: Grip,
  start: Frame,
  from: Vec2 = Vec2.zero(),
  is_at_limit: Bool = false,
}

var drag: Drag? = none
var pointers = gestures.Pointers()
pub live is_holding_frame = @drag is not none

fn grab(id: StationId, grip: Grip) {
  station = studio.network.slots[id] else return
  studio.select(:station(id))
  @drag = Drag { id, grip, start: station.frame }
}

// If the press was on a frame, that has already been grabbed. A second finger makes it a pinch.
fn press(event: PointerEvent) {
  if event.button != 0 { return }
  @pointers.press(event)
  if @pointers.count() > 1 { @drag = none }
  if edit @drag is some(held) { held.from = lens.sight.under(event) }
}

fn move(event: PointerEvent) {
  motion = @pointers.move(event) else return
  if @drag is some(held) { pull(held, event) } else { lens.follow(motion, event) }
}

fn pull(held: Drag, event: PointerEvent) {
  distance = lens.sight.under(event) - held.from
  wanted = held.grip.pull(Affine.from_frame(held.start), distance)
  studio.set_frame(held.id, held.grip.drag(held.start, distance))
  @drag = Drag { ..held, is_at_limit: held.grip != :body and wanted.to_frame() is none }
}

fn lift(event: PointerEvent) {
  was_click = @pointers.lift(event)
  if @drag.take() is none and was_click { studio.select(:nothing) }
}

fn cancel(event: PointerEvent) {
  @pointers.cancel(event)
  @drag = none
}

live caption: Text = if @drag?.is_at_limit == true {
  "A station has to shrink what it's given, so its frame stops here."
} else if lens.is_close_up {
  "Few tokens land this close up, so give the picture a moment to fill in."
} else if studio.selection is :station(_) and settings.is_on(:frames) {
  "Drag the frame to move it, the round knob to turn it, or a square one to stretch it."
} else {
  studio.pattern?.caption else "Drag a frame to move its station's part of the picture."
}

pub view Easel() {
  <div class="picture" on.mount={layout.follow(element)}>
    <canvas
      id="painting"
      role="img"
      aria-label="The fractal that the tokens paint"
      on.mount={device.paint_on(element)}
    ></canvas>
    <svg
      id="easel"
      viewBox={whole_easel.view_box()}
      aria-hidden="true"
      on.pointerdown={press(event)}
      on.pointermove={move(event)}
      on.pointerup={lift(event)}
      on.pointercancel={cancel(event)}
      on.wheel.prevent={lens.follow(gestures.wheel(event, always_zooms: true), event)}
    >
      // In a close-up the frames would cover everything, and leave nothing to pan by.
      if settings.is_on(:frames) and not lens.is_close_up { <Frames/> }
    </svg>
    <div class="captions">
      <p class="caption story">{@caption}</p>
      <p class="caption bare" role="status">{words.why_bare(studio.network)}</p>
    </div>
    <settings.Switches/>
    <div class="zooms">
      <Zoom label="Zoom in" aria-disabled={not lens.can_zoom_in} on.click={lens.zoom(2)}>
        <Icon name={icons.plus}/>
      </Zoom>
      <Zoom label="Zoom out" aria-disabled={not lens.can_zoom_out} on.click={lens.zoom(0.5)}>
        <Icon name={icons.minus}/>
      </Zoom>
      <Zoom label="Show all" on.click={lens.show_all()}><Icon name={icons.maximize}/></Zoom>
    </div>
  </div>
}

view Zoom(label: Str, children: view(), ...button) {
  <button class="icon" aria-label={label} data-tip={label} ...>children()</button>
}

// The letters are placed in order of size alone, so that twins' don't swap as each is chosen.
view Frames() {
  ids = stacking.by_size(studio.network)
  stacked = if studio.selection is :station(id) {
    stacking.with_chosen(studio.network, id)
  } else {
    stacking.by_size(studio.network)
  }

  knobs: List<Vec2> = if studio.selection is :station(id) {
    knob_grips.map(grip => on_screen(id, grip.place()))
  } else {
    []
  }

  letter_places = letters.places(ids.map(corners_of), knobs, layout.pane)

  for id in stacked key id {
    k = ids.find(id) else panic("the same frames are stacked")
    <Outline id={id} letter_at={letter_places[k]}/>
  }

  // The letters are over all the edges, or a twin's edge would strike them out.
  for k, id in ids key id { <Letter id={id} at={letter_places[k]}/> }

  if studio.selection is :station(id) { <Knobs id={id}/> }
}

fn corners_of(id: StationId) -> List<Vec2> {
  [vec2(-1, -1), vec2(1, -1), vec2(1, 1), vec2(-1, 1)].map(corner => on_screen(id, corner))
}

view Outline(id: StationId, letter_at: Vec2) {
  station = studio.network.slots[id] else return
  points = corners_of(id).map(corner => "{corner.x},{corner.y}").join(" ")

  <g
    class="frame"
    class.selected={studio.selection == :station(id)}
    class.dimmed={reach.is_transient(studio.network.links, id)}
    style.--hue={station.hue}
    on.pointerdown={if event.button == 0 { grab(id, :body) }}
  >
    <polygon class="margin" points={points}/>
    <polygon class="edge" points={points}/>
    <g transform="translate({letter_at.x} {letter_at.y})"><circle class="handle" r="4.6"/></g>
  </g>
}

view Letter(id: StationId, at: Vec2) {
  station = studio.network.slots[id] else return

  <g
    class="letter"
    class.dimmed={reach.is_transient(studio.network.links, id)}
    style.--hue={station.hue}
    transform="translate({at.x} {at.y})"
  >
    <circle r="4.6"/>
    <text>{words.name(id)}</text>
  </g>
}

const knob_grips = [Grip.side, Grip.top, Grip.corner]

view Knobs(id: StationId) {
  for grip in knob_grips {
    at = on_screen(id, grip.place())
    <rect
      class="knob"
      x={at.x - 2}
      y={at.y - 2}
      width="4"
      height="4"
      rx={if grip == :corner { 2.0 } else { 0.4 }}
      on.pointerdown={if event.button == 0 { grab(id, grip) }}
    />
  }
}

// Where a station puts a place on the canvas, in the units of the <svg>.
fn on_screen(id: StationId, place: Vec2) -> Vec2 {
  (Affine.of_station(studio.network, id).apply(place) - lens.sight.center)
    * (whole_easel.reach / lens.sight.reach)
}
