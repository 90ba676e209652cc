// How large the painting's pane is, and where the captions and buttons cover it.
import browser
import page { Rect }
import shading { Vec2, vec2 }

const covering = [".story", ".bare", ".switches", ".zooms"]

// A rectangle that reaches `half` each way from its center.
pub data Patch { center: Vec2, half: Vec2 }

// These are in CSS pixels, from the middle of the pane.
pub data Layout { size: Vec2, covers: List<Patch> }

pub fn Layout.shorter_side(self) -> F32 { min(@size.x, @size.y) }

pub var pane = Layout { size: vec2(640, 640), covers: [] }

// A caption changes its size as its words change.
pub fn follow(picture: HTMLElement) {
  observer = ResizeObserver(_ => measure())
  observer.observe(picture)
  for selector in covering {
    if picture.query_selector(selector) is some(cover) { observer.observe(cover) }
  }
}

pub fn measure() {
  whole = patch_of(page.rect("#easel") else return) else return
  covers = covering.filter_map(selector => patch_of(try page.rect(selector)))
  @pane = Layout {
    size: whole.half * 2,
    covers: covers.map(cover => Patch { ..cover, center: cover.center - whole.center }),
  }
}

fn patch_of(rect: Rect) -> Patch? {
  if rect.width == 0 or rect.height == 0 { return none }
  half = vec2(F32(rect.width), F32(rect.height)) / 2
  Patch { center: vec2(F32(rect.x), F32(rect.y)) + half, half }
}
