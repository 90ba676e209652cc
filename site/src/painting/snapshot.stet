// Saves the painting's pane as it is.
import browser
import widgets/toasts
import ../device

pub action save() {
  skip if running

  canvas = device.painting_canvas else return
  if await canvas.blob("image/png") is some(picture) {
    Files.download(File([picture], "hops.png"))
  } else {
    toasts.show("This browser wouldn't save the picture.", kind: :error)
  }
}
