// The dialog that makes a poster.
import browser
import tasks
import widgets/dialog
import ../device
import ../painting/layout
import ../painting/lens
import ../rules/lasting
import ../studio
import ../tour
import ../words
import ./headroom
import ./plan { Paper, Plan }
import ./press

table Area       | label: Str {
  whole_painting | "Whole painting"
  this_view      | "This view"
}

const preview_side = 320

pub var is_open = false

var typed_width = "2000"
var typed_height = "2000"
var paper = Paper.dark
var area = Area.whole_painting

live painting = if @is_open { lasting.bounds(studio.network) } else { none }
live wanted = make_plan()

fn make_plan() -> Plan? {
  box = try @painting
  (width, height) = (try plan.parse_side(@typed_width), try plan.parse_side(@typed_height))
  camera = match @area {
    :whole_painting => plan.whole_painting(box, width, height)
    :this_view => plan.this_view(lens.sight, layout.pane.size, width, height)
  }

  Plan { network: studio.network, width, height, paper: @paper, camera }
}

pub fn open() {
  tour.stop()
  @is_open = true
}

fn close() {
  save.stop()
  (@is_open, @outcome) = (false, none)
}

// ## Saving

table Outcome | message: Str {
  saved       | "Saved as hops-poster.png."
  lost        | "The GPU was lost, so no poster was saved."
  too_large   | "The GPU couldn't manage a poster of this size. Try a smaller one."
}

var progress = 0.0
var outcome: Outcome? = none
live can_save = @wanted is not none and device.has_gpu == true and not save.running

action save() {
  skip if running

  planned = @wanted else return
  (@progress, @outcome) = (0, none)
  if not await headroom.has_room_for(press.textures_for(planned), planned.width, planned.height) {
    @outcome = :too_large
    return
  }

  // Memory may still run out, and that's a panic.
  await tasks.isolated(() => {
    sheet = await press.run(planned, done => @progress = done)
    picture = await sheet.convert_to_blob(type: "image/png")
    Files.download(File([picture], "hops-poster.png"))
  }) catch _ {
    @outcome = :too_large
    return
  }

  @outcome = :saved
}

task give_up_without_gpu {
  run while save.running and device.has_gpu != true

  save.stop()
  @outcome = :lost
}

// ## The dialog

pub view PosterDialog() {
  // Nothing in the dialog changes the network, starts a run or makes a step of Undo. Every edit has
  // to write one of these vars, and the exception is a live value, which can only read.
  claim never uses studio.draft except [studio.network]
  claim never uses studio.history
  claim never uses studio.at_checkpoint

  // Nor does it move the view.
  claim never uses lens.reset
  claim never uses lens.return_to
  claim never uses lens.show_all
  claim never uses lens.zoom
  claim never uses lens.pan

  if not @is_open { return }

  <dialog.AlertDialog class="poster" role="dialog" aria-label="Make a poster" on.close={close()}>
    <h2>"Make a poster"</h2>
    <form on.submit={if @can_save { save() }}>
      <Preview/>
      <fieldset class="choices" disabled={save.running} on.input={@outcome = none}>
        <div class="sides">
          <SideField label="Width" typed={edit @typed_width}/>
          <SideField label="Height" typed={edit @typed_height}/>
        </div>
        <fieldset>
          <legend>"Paper"</legend>
          for choice in Paper.all {
            <label>
              <input
                type="radio"
                name="paper"
                checked={@paper == choice}
                on.change={@paper = choice}
              />
              {choice.label}
            </label>
          }
        </fieldset>
        <fieldset>
          <legend>"Area"</legend>
          for choice in Area.all {
            <label>
              <input type="radio" name="area" checked={@area == choice} on.change={@area = choice}/>
              {choice.label}
            </label>
          }
        </fieldset>
      </fieldset>
      <footer>
        <Status/>
        <button type="button" on.click={close()}>
          if @outcome == :saved { "Close" } else { "Cancel" }
        </button>
        <button class="primary" disabled={not @can_save}>"Save"</button>
      </footer>
    </form>
  </dialog.AlertDialog>
}

view Status() {
  <div class="news" role="status">
    if save.running {
      <progress aria-label="Making the poster" value={@progress}></progress>
      <span aria-hidden="true">"{(@progress * 100).floor().to_fixed(0)}%"</span>
    } else if @outcome is some(ending) {
      <span class.danger={ending != :saved}>{ending.message}</span>
    } else if device.has_gpu != true {
      <span class="warning">"There's no GPU to make a poster with."</span>
    }
  </div>
}

view SideField(label: Str, edit typed: Text) {
  live is_wrong = plan.parse_side(@typed) is none

  <div>
    <label>
      {label}
      <input
        inputmode="numeric"
        autocomplete="off"
        aria-invalid={@is_wrong}
        aria-describedby="mistake-{label}"
        value={edit @typed}
      />
    </label>
    <small id="mistake-{label}" class.danger={@is_wrong} role="status">
      if @is_wrong { "{label} must be a whole number from 200 to 4000." } else { "pixels" }
    </small>
  </div>
}

view Preview() {
  var canvas: HTMLCanvasElement? = none
  var shown: Plan? = none
  live small = @wanted?.shrunk_to(preview_side)

  task draw {
    run while device.has_gpu == true and @canvas is some(target) and @small is some(planned)
    restart on @small

    picture = await press.run(planned, _ => {})
    target.width = planned.width
    target.height = planned.height
    target.get_context("2d")?.draw_image(picture, 0, 0)
    @shown = planned
  }

  <div class="preview">
    if @painting is none {
      <p class="warning">{words.why_bare(studio.network)}</p>
    } else {
      <canvas
        id="preview"
        width="1"
        height="1"
        role="img"
        aria-label="Preview"
        class.stale={@shown != @small}
        on.mount={@canvas = element}
      ></canvas>
      if @small is not none and @shown != @small and device.has_gpu == true {
        <span class="spinner"></span>
      }
    }
  </div>
}
