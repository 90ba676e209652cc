// The bar along the top of the page.
import icons { Icon }
import ./device
import ./keys
import ./painting/snapshot
import ./patterns { Pattern }
import ./poster/form
import ./sharing
import ./studio

pub view Toolbar() {
  <header>
    <h1>"Hops That Draw Ferns"</h1>
    <div class="patterns" role="group" aria-label="Patterns">
      <button class="primary small" on.click={studio.open_surprise()}>
        <Icon name={icons.dices}/>"Surprise"
      </button>
      for pattern in Pattern.all {
        <button
          class="ghost small"
          aria-pressed={studio.pattern == pattern}
          on.click={studio.open(pattern.network())}
        >
          {pattern.title}
        </button>
      }
    </div>
    <Tool label="Undo" disabled={not studio.can_step_back} on.click={studio.step_back()}>
      <Icon name={icons.undo_2}/>
    </Tool>
    <Tool label="Redo" disabled={not studio.can_step_forward} on.click={studio.step_forward()}>
      <Icon name={icons.redo_2}/>
    </Tool>
    <Tool label="Copy this pattern's address" on.click={sharing.copy_address()}>
      <Icon name={icons.share_2}/>
    </Tool>
    <Tool label="Save the picture" disabled={device.has_gpu != true} on.click={snapshot.save()}>
      <Icon name={icons.download}/>
    </Tool>
    <Tool label="Make a poster" on.click={form.open()}><Icon name={icons.image}/></Tool>
    <Tool label="Help" on.click={keys.show_help()}><Icon name={icons.circle_question_mark}/></Tool>
  </header>
}

view Tool(label: Str, children: view(), ...button) {
  <button class="ghost small icon" aria-label={label} data-tip={label} ...>children()</button>
}
