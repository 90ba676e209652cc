// The traffic's canvas, with its labels, and the strokes that draw and cut links.
import browser
import shading { Vec2 }
import ../device
import ../rules/links { Link, StationId }
import ../rules/reach
import ../studio { Selection }
import ../words
import ./chart { Arc, Chart, whole_chart }

// A stroke from a station draws a link, and one from anywhere else cuts the links that it crosses.
// It's only a click until it `has_moved`, and it follows only the `pointer` that began it.
data Stroke { pointer: Int, station: StationId?, start: Vec2, end: Vec2, has_moved: Bool = false }

const click_slack = 4

// With more links than this, only the chosen station's have their weights written on them.
const most_labels = 16

var stroke: Stroke? = none
var hovered = Selection.nothing
pub live is_stroking = @stroke is not none
live shown_chart = Chart(studio.network)

fn thing_at(at: Vec2) -> Selection {
  if @shown_chart.station_at(studio.network, at) is some(id) { return :station(id) }
  if @shown_chart.link_at(studio.network, at) is some(link) { :link(link) } else { :nothing }
}

// A second finger ends the stroke, so that trying to pinch changes nothing. A third begins another.
fn press(event: PointerEvent) {
  if event.button != 0 { return }
  if @stroke.take() is some(held) and held.pointer != event.id { return }
  at = whole_chart.under(event)
  station = @shown_chart.station_at(studio.network, at)
  @stroke = Stroke { pointer: event.id, station, start: at, end: at }
}

fn move(event: PointerEvent) {
  at = whole_chart.under(event)
  @hovered = thing_at(at)
  held = @stroke else return
  if held.pointer != event.id { return }
  if held.station is some(id) {
    @stroke = Stroke { ..held, end: at, has_moved: held.has_moved or @hovered != :station(id) }
  } else if held.has_moved or (at - held.start).length() > click_slack {
    for link in @shown_chart.links_across(studio.network, held.end, at) {
      studio.set_weight(link, 0)
    }

    @stroke = Stroke { ..held, end: at, has_moved: true }
  }
}

fn lift(event: PointerEvent) {
  held = @stroke.take() else return
  if held.pointer != event.id { return }
  at = whole_chart.under(event)
  if not held.has_moved {
    studio.select(thing_at(at))
  } else if held.station is some(from) and thing_at(at) is :station(to) {
    studio.draw_link(Link { from, to })
  }
}

pub view Board() {
  <div class="picture">
    <canvas
      id="traffic"
      role="img"
      aria-label="Tokens on their way between stations"
      on.mount={device.show_traffic_on(element)}
    ></canvas>
    <svg
      id="board"
      viewBox={whole_chart.view_box()}
      aria-hidden="true"
      class.pointing={@hovered != :nothing}
      on.pointerdown={press(event)}
      on.pointermove={move(event)}
      on.pointerup={lift(event)}
      on.pointercancel={@stroke = none}
      on.pointerleave={@hovered = :nothing}
    >
      <g class="hovered"><Outline of={@hovered}/></g>
      <g class="selected"><Outline of={studio.selection}/></g>
      <Labels/>
      if @stroke is some(held) and held.has_moved {
        <line
          class.cutting={held.station is none}
          x1={held.start.x}
          y1={held.start.y}
          x2={held.end.x}
          y2={held.end.y}
        />
      }
    </svg>
    <p class="caption forecast" role="status">{words.forecast(studio.network)}</p>
  </div>
}

view Labels() {
  for id in studio.network.ids() {
    at = @shown_chart.loop_center(id)
    <text
      class="name"
      class.dimmed={reach.is_transient(studio.network.links, id)}
      x={at.x}
      y={at.y}
    >
      {words.name(id)}
    </text>
  }

  drawn = studio.network.links.drawn()

  for index, link in drawn key index {
    if drawn.size > most_labels and studio.selection != :station(link.from) { continue }
    at = @shown_chart.label_place(link)
    <text class="weight" x={at.x} y={at.y}>{studio.network.links.weight(link)}</text>
  }
}

view Outline(of: Selection) {
  if of is :station(id) and studio.network.has(id) {
    <circle
      cx={@shown_chart.centers[id].x}
      cy={@shown_chart.centers[id].y}
      r={@shown_chart.radius + 1.8}
    />
  } else if of is :link(link) and studio.network.links.weight(link) > 0 {
    <path d={path_of(@shown_chart.arc(link))}/>
  }
}

fn path_of(arc: Arc) -> Text {
  (start, middle, end) = (arc.point(0), arc.point(0.5), arc.point(1))
  bend = "A {arc.radius} {arc.radius} 0 0 1"
  "M {start.x} {start.y} {bend} {middle.x} {middle.y} {bend} {end.x} {end.y}"
}
