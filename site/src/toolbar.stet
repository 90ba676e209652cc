// The bar along the top of the page.
import ./patterns { Pattern }
import ./studio

pub view Toolbar() {
  <header>
    <h1>"Hops That Draw Ferns"</h1>
    <div class="patterns" role="group" aria-label="Patterns">
      for pattern in Pattern.all {
        <button
          class="ghost small"
          aria-pressed={studio.pattern == pattern}
          on.click={studio.open(pattern)}
        >
          {pattern.title}
        </button>
      }
    </div>
  </header>
}
