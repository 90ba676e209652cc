test "a view reads back exactly, and is refused wherever it's cut" (x: i16, y: i16, zoom: u16) {
  center = vec2(F32(x) / 463, F32(y) / 3e9)
  seen = Viewport { center, reach: least_reach + F32(zoom) / 93 }
  text = write(seen)
  expect parse(text) == seen
  for size in 0..text.size { expect parse(text.first_bytes(size)) is none }
}

test "a view that the page couldn't have written is refused" {
  text = each(
    "0_0_0r",
    "0_0_-1r",
    "0_0_0.03r",
    "0_0_1e9r",
    "0_1e9_1r",
    "NaN_0_1r",
    "0_0_infr",
    "0_1r",
    "0_0_0_1r",
    "_0_1r",
  )
  expect parse(text) is none
}
