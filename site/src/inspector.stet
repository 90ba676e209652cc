// The panel under the traffic: where the tokens are, and the controls for whatever is chosen.
import icons { Icon }
import ./census
import ./rules/links { Link, StationId }
import ./rules/network { Station }
import ./rules/reach
import ./studio
import ./weights { Weights }
import ./words { name }

pub view Inspector() {
  <section class="inspector" aria-label="Stations and links">
    <Census/>
    // Having a key handler is what gives this the focus when a control in it is removed.
    <div class="controls scrolls" on.keydown={}>
      match studio.selection {
        :nothing => <Hints/>
        :link(link) => <LinkControls link={link}/>
        :station(id) => if studio.network.slots[id] is some(station) {
          <StationControls key={id} id={id} station={station}/>
        }
      }
    </div>
  </section>
}

view Census() {
  <div class="census">
    <div class="counts scrolls">
      for id in studio.network.ids() {
        station = studio.network.slots[id] else continue
        <button
          class="ghost small station"
          class.dimmed={reach.is_transient(studio.network.links, id)}
          style.--hue={station.hue}
          aria-label="Station {name(id)}"
          aria-pressed={studio.selection == :station(id)}
          on.click={studio.select(:station(id))}
        >
          <b>{name(id)}</b>
          <span class="count">{census.counts[id].with_commas()}</span>
        </button>
      }
    </div>
    <div class="summary">
      <button
        class="ghost small"
        aria-label="Add a station"
        disabled={studio.network.free_slot() is none}
        on.click={studio.add_station()}
      >
        <Icon name={icons.plus}/>"Add"
      </button>
      <span class="total muted">"{census.counts.sum().with_commas()} tokens"</span>
    </div>
  </div>
}

view Hints() {
  <p class="muted">
    <b>"Drag"</b>" from one station to another to draw a link, or out and back for a loop. "
    <b>"Swipe"</b>" across a link to cut it. "
    <b>"Click"</b>" a link or a station to change its weights."
  </p>
}

view LinkControls(link: Link) {
  weight = studio.network.links.weight(link)
  total = links.ticket_count(studio.network.links.exits[link.from])

  <label>
    "Weight"
    <input
      type="range"
      min="1"
      max={links.heaviest}
      value={weight}
      on.input={studio.set_weight(link, value)}
    />
  </label>
  <button class="small" on.click={studio.set_weight(link, 0)}>
    <Icon name={icons.scissors}/>"Cut"
  </button>
  <p class="muted">
    "Of the tokens that leave {name(link.from)}, {weight} in {total} go to {name(link.to)}."
  </p>
}

view StationControls(id: StationId, station: Station) {
  <Weights from={id}/>
  <label class="hue" style.--hue={station.hue}>
    "Color"
    <input
      type="range"
      min="0"
      max="359"
      value={station.hue}
      on.input={studio.set_station(id, Station { ..station, hue: value })}
    />
  </label>
  <div class="actions">
    <button
      class="small"
      disabled={studio.network.free_slot() is none}
      on.click={studio.duplicate_station(id)}
    >
      <Icon name={icons.copy_plus}/>"Duplicate"
    </button>
    <button class="small" on.click={studio.remove_station(id)}>
      <Icon name={icons.trash_2}/>"Remove"
    </button>
  </div>
}
