// Until it's touched, the page shows each pattern in turn, and then makes up more.
import ./device
import ./patterns { Pattern }
import ./rules/links { Link }
import ./settings
import ./studio

const stay = 14s

pub fn stop() { settings.turn_off(:tour) }

task keep_still_if_asked {
  if Window.matches_media("(prefers-reduced-motion: reduce)") { stop() }
}

task show_patterns {
  run while settings.is_on(:tour) and device.has_gpu == true

  var shown = 0
  loop {
    await sleep(stay)
    next = next_pattern()
    if studio.pattern == :triangle {
      studio.set_weight(Link { from: 0, to: 1 }, 0)
      await sleep(stay / 2)
    }

    // Undo keeps only the pattern that has just gone by, or a long tour would fill it and push out
    // the person's own work.
    if shown >= 2 { studio.forget_checkpoint() }
    if next is some(pattern) { studio.open(pattern.network()) } else { studio.open_surprise() }
    shown += 1
  }
}

fn next_pattern() -> Pattern? { Pattern.all.get(Int(try studio.pattern) + 1) }
