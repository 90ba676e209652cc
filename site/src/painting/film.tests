import shading { rgba }
import test_tabs { wait }
import ../browsing { brightness, look_after, open_with_gpu, paint_at }

test "an ordinary pixel is blended in by its mean over the rounds" {
  expect blend(rgba(8, 8, 8, 8), rgba(0, 12, 24, 48_000), 3, 0.25) == rgba(6, 7, 8, 4_006)
}

// The painting recovers on the tests' GPU even without the guard, so this hands it infinity.
test "a pixel that has overflowed is bright, and then fades" {
  infinity = F32.infinity()
  var pixel = blend(transparent, rgba(infinity, infinity, infinity, infinity), 3, 0.75)
  expect [pixel.r, pixel.g, pixel.b, pixel.a].all(amount => 10_000 < amount < 20_000)
  for _ in 0..20 { pixel = blend(pixel, transparent, 3, 0.75) }
  expect [pixel.r, pixel.g, pixel.b, pixel.a].all(amount => 0 <= amount < 1e-6)
}

test "the painting recovers after every token has stamped the same pixel" with test_tabs {
  set_time_limit(20m)
  tab = open_with_gpu()

  // This station's frame is a point, at the middle of a pixel in the triangle's hole.
  tab.visit("/?network=26.3000.0.0.0.0.90.1.0.0.0.0.0.0.0_______")
  look_after(tab, 200ms)
  expect brightness(paint_at(tab, 0.0026, 0.3)) > 100
  expect brightness(paint_at(tab, 0.12, -0.653)) < 30

  // `look_after` would wipe the film, so this waits by hand.
  tab.set_gpu_drawing(false)
  tab.click("Triangle")
  wait(2s)
  tab.set_gpu_drawing(true)
  wait(1500ms)
  expect brightness(paint_at(tab, 0.0026, 0.3)) < 45
  expect brightness(paint_at(tab, 0.12, -0.653)) > 80
}
