// Pictures of the lost things, as SVG paths that reach 10 units from the middle. The canvas and the
// panel both draw them.
import ../rules/things { Cause, Thing }

pub data Shape { color: Literal, path: Text }

fn Shape.new(color: Literal, path: Str) -> Shape { Shape { color, path } }

pub fn of(cause: Cause) -> List<Shape> {
  match cause {
    :lost(:wheel) => wheel
    :lost(:seal) => seal
    :lost(:die) => die
    :lost(:whistle) => whistle
    :lost(:bangle) => bangle
    :lost(:comb) => comb
    :lost(:bead) => bead
    :lost(:weight) => weight
    :clod => clod
  }
}

fn circle(x: F64, y: F64, radius: F64) -> Text {
  half = "a{radius} {radius} 0 1 0"
  "M{x - radius} {y}{half} {2.0 * radius} 0{half} {-2.0 * radius} 0z"
}

const wheel: List<Shape> = [
  Shape("#7d3a22", circle(0.0, 0.0, 10.0)),
  Shape("#d27c4c", circle(0.0, 0.0, 9.1)),
  Shape("#7d3a22", circle(0.0, 0.0, 7.8) + circle(0.0, 0.0, 7.3)),
  Shape("#7d3a22", "M-1-7.5h2L-1 7.5h2zM6-4.6l1 1.7L-7 2.9l1 1.7zM-6-4.6l-1 1.7L7 2.9l-1 1.7z"),
  Shape("#a2532f", circle(0.3, 0.3, 3.4)),
  Shape("#e9a06f", circle(0.0, 0.0, 3.1)),
  Shape("#3a2018", circle(0.0, 0.0, 1.3)),
]

const seal: List<Shape> = [
  Shape("#8d8468", "M-8-9h16l1 1v16l-1 1h-16l-1-1v-16z"),
  Shape("#efe9d3", "M-8.2-8.2h16.4v16.4h-16.4z"),
  Shape(
    "#7a7055",
    "M-6.5 0l2-2-2-4 3 3.6 1-1v1.6l1.5 1.3h6l1.5 1.5.5 4-1-2v4h-1.2l-.6-3h-5l-.4 3h-1.2l-.4-4-1.4-2.8z",
  ),
  Shape(
    "#7a7055",
    "M-2-6.8h.7v3h-.7zM-.6-6.8h.7v3h-.7zM2.3-7l1 1.5-1.8 1.9h1.6l-1.8-1.9zM4.3-6.8h.7l.6 2 .6-2h.7l-.9 3h-.8z",
  ),
]

const die: List<Shape> = [
  Shape("#85492a", "M-6.5-9.5 9.5-6.5 6.5 9.5-9.5 6.5z"),
  Shape("#e0a36c", "M-5.9-8.6 8.6-5.9 5.9 8.6-8.6 5.9z"),
  Shape(
    "#4a2a1a",
    [(0.0, 0.0), (-3.1, -4.5), (4.5, -3.1), (3.1, 4.5), (-4.5, 3.1)]
      .map(pip => circle(pip.0, pip.1, 1.4))
      .join(""),
  ),
]

const whistle: List<Shape> = [
  Shape("#7d3a22", "M-2 4h4l2 5h-8zM7-7l3 1.5-3 1z"),
  Shape("#c96f42", "M-10-5l5 3q4-2 6.5-1c-1-7 7-7 6-1q2 10-6.5 10q-8 0-11-11z"),
  Shape("#f3d9ae", "M-4 0q5-2 8 1q-4 5-8-1z"),
  Shape("#3a2018", circle(5.0, -5.6, 0.7) + circle(-6.4, -1.0, 0.9)),
]

const bangle: List<Shape> = [
  Shape("#9a8672", circle(0.0, 0.0, 10.0) + circle(0.0, 0.0, 6.2)),
  Shape("#fff8ec", circle(0.0, 0.0, 9.4) + circle(0.0, 0.0, 6.8)),
  Shape("#c2573a", "M6.8-2l2.6 2-2.6 2v-1l1.3-1-1.3-1z"),
]

const comb: List<Shape> = [
  Shape("#a08a5e", "M-9.5 0v-4q9.5-7 19 0v4z"),
  Shape("#b9a273", List.filled_by(10, i => "M{F64(2 * i) - 9.5} 0h1.2l-.3 8h-.6z").join("")),
  Shape("#fbf2d7", "M-8.8-.7v-3q8.8-6.3 17.6 0v3z"),
  Shape(
    "#5d4a2c",
    [-4.5, 0.0, 4.5]
      .map(x => circle(x, -3.3, 1.5) + circle(x, -3.3, 1.1) + circle(x, -3.3, 0.4))
      .join(""),
  ),
]

const bead: List<Shape> = [
  Shape("#8e2a14", "M-4.5-9.5l2.5-.7 5.5 9.2 1 10.5-2.5.7-5.5-9.2z"),
  Shape("#e2602c", "M-3.9-9.1l1.6-.4 5.1 8.7 1.1 9.9-1.6.4-5.1-8.7z"),
  Shape("#ffc08e", "M-3-7.5l2.4 7.7 2.8 7-4-6.7z"),
]

const weight: List<Shape> = [
  Shape("#5f574f", "M0-10l9 5v10l-9 5-9-5v-10z"),
  Shape("#e0d6c4", "M0-9.2l8 4.4-8 4.4-8-4.4z"),
  Shape("#b3a692", "M-8.3-4.2l8 4.4v8.8l-8-4.4z"),
  Shape("#8c8070", "M8.3-4.2l-8 4.4v8.8l8-4.4zM-8.3-1l8 4.4v1.3l-8-4.4z"),
]

const clod: List<Shape> = [
  Shape("#5e4632", "M-9-4l4-5 7-1 6 4 2 7-4 7-7 2-7-4z"),
  Shape("#93735a", "M-8-3.6l3.5-4.5 6.3-.9 5.4 3.6 1.5 6-3.5 6.2-6.1 1.8-6.2-3.3z"),
  Shape("#ce3a20", circle(-3.0, -4.0, 1.1) + circle(4.0, 3.0, 1.2)),
  Shape("#eeac00", circle(3.0, -4.5, 1.0) + circle(-3.5, 4.0, 1.1)),
  Shape("#1866cc", circle(0.0, 0.0, 1.0) + circle(6.0, -1.0, 0.8)),
  Shape("#262024", circle(-5.5, 0.0, 0.9) + circle(0.5, 5.5, 1.0)),
]
