// How quickly the tokens hop. Usually they race, taking several hops in each frame. In slow motion
// they all glide through one hop together, and a new pattern starts that way and gathers speed.
import shading { exp, fract, saturate, smoothstep }

const racing_hops_per_frame = 3

// These are in hops a second. Gliding any faster than the last would be a flicker.
const slow_rate = 0.35
const starting_rate = 0.7
const fastest_glide = 3

// `beat` runs from 0 to 1 over each glide.
pub type Pace { pub readonly is_racing: Bool = false, rate: F32 = starting_rate, beat: F32 = 1 }

pub fn Pace.new() -> Pace { Pace {} }

pub fn Pace.racing() -> Pace { Pace { is_racing: true, rate: fastest_glide } }

// Returns how many hops to take in this frame.
pub fn Pace.advance(edit self, seconds: F32, is_slow: Bool) -> Int {
  @rate = if is_slow {
    slow_rate
  } else {
    min(max(@rate, starting_rate) * exp(0.6 * seconds), fastest_glide)
  }

  @beat += @rate * seconds
  if @beat < 1 { return 0 }

  @is_racing = @rate == fastest_glide
  @beat = if @is_racing { 1 } else { fract(@beat) }
  if @is_racing { racing_hops_per_frame } else { 1 }
}

// How far each mark has got from its last place to its new one. It rests at both ends.
pub fn Pace.glide(self) -> F32 { smoothstep(0.15, 0.85, @beat) }

// How far along its link to show a token that has this `lead` on the others, from 0 to 1. In a
// glide, it's 0 until the token sets out, and 1 once it has arrived.
pub fn Pace.along_link(self, lead: F32) -> F32 {
  if @is_racing { lead } else { saturate(@beat * 1.7 - 0.6 + lead / 2) }
}
