// Which part of the canvas the painting shows.
import ../viewport { Viewport }

const whole_canvas = Viewport { reach: 1.15 }

pub var sight = whole_canvas
