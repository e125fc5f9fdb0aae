// A drawing is a list of pieces, from back to front, on a sheet that's 200 units square. x is
// measured from the garment's center line, so only its right half has to be written.

// drawing.css says how each of these is painted.
pub type Ink = cloth | trim | lining | seam | stitch | button | cord

pub data Piece { ink: Ink, path: Text }

pub fn single(ink: Ink, path: Str) -> Piece { Piece { ink, path } }

// A path and its mirror image. Its points have to be absolute, written "x,y", with spaces between.
pub fn pair(ink: Ink, path: Str) -> Piece {
  mirrored = path.split(' ').list().map(word => if word.has(',') { "-{word}" } else { "{word}" })
  single(ink, "{path} {mirrored.join(" ")}")
}

// A button is a line so short that its round ends make a dot.
pub fn buttons(x: Int, heights: [Int]) -> Piece {
  single(:button, heights.map(y => "M {x},{y} v 0.1").join(" "))
}

expect pair(:seam, "M 0,5 L 20,8 Z").path == "M 0,5 L 20,8 Z M -0,5 L -20,8 Z"
