// Pixel art for a terminal, with two pixels in each cell. Pixels count from the bottom left.
//
// Scenery goes in a backdrop, which only ever becomes a cell's background. So on a terminal without
// colors, just the solid things are left, and the game can still be played.
import extra/tui { Frame, Style }

// One of the terminal's 256 colors.
pub type Ink = u8

// Rows of letters, from the top. The caller says which ink each letter stands for, if any.
pub type Sprite = List<Text>

pub type Picture {
  pub readonly width: Size,
  pub readonly height: Size,
  // The camera: which point of the town is in the bottom left corner.
  pub left: Int = 0,
  pub bottom: Int = 0,
  zoom: Int,
  backdrop: List<Ink>,
  solids: List<Ink?>,
}

// The picture is enlarged as long as this much of the town stays in sight.
const least_width = 80
const least_height = 42

pub fn Picture.covering(frame: Frame) -> Picture {
  zoom = max(1, min(frame.columns / least_width, frame.rows * 2 / least_height))
  (width, height) = (frame.columns.ceil_div(zoom), (frame.rows * 2).ceil_div(zoom))
  Picture {
    width,
    height,
    zoom,
    backdrop: List.filled(width * height, Ink(0)),
    solids: List.filled_by(width * height, _ => none),
  }
}

// The backdrop doesn't move with the camera.
pub fn Picture.fill_backdrop(edit self, x: Int, y: Int, width: Int, height: Int, ink: Ink) {
  for row in max(y, 0)..min(y + height, @height) {
    for column in max(x, 0)..min(x + width, @width) { @backdrop[row * @width + column] = ink }
  }
}

pub fn Picture.fill(edit self, x: Int, y: Int, width: Int, height: Int, ink: Ink) {
  for row in max(y - @bottom, 0)..min(y - @bottom + height, @height) {
    for column in max(x - @left, 0)..min(x - @left + width, @width) {
      @solids[row * @width + column] = ink
    }
  }
}

pub fn Picture.stamp(
  edit self,
  x: Int,
  y: Int,
  sprite: Sprite,
  ink_of: fn(u8) -> Ink?,
  is_mirrored: Bool = false,
) {
  for row, line in sprite {
    for column, letter in line.bytes {
      offset = if is_mirrored { line.size - 1 - column } else { column }
      if ink_of(letter) is some(ink) { @fill(x + offset, y + sprite.size - 1 - row, 1, 1, ink) }
    }
  }
}

pub fn style(ink: Ink, background: Ink) -> Style {
  Style { color: :numbered(ink), background: :numbered(background) }
}

pub fn Picture.paint(self, edit frame: Frame) {
  for row in 0..frame.rows {
    lower_y = (frame.rows - 1 - row) * 2
    for column in 0..frame.columns {
      lower = lower_y / @zoom * @width + column / @zoom
      upper = (lower_y + 1) / @zoom * @width + column / @zoom
      (glyph, ink, background) = cell(@solids[upper], @solids[lower], @backdrop[lower])
      frame.put(column, row, glyph, style(ink, background))
    }
  }
}

fn cell(upper: Ink?, lower: Ink?, backdrop: Ink) -> (Str, Ink, Ink) {
  match (upper, lower) {
    (none, none) => (" ", backdrop, backdrop)
    (none, some(ink)) => ("▄", ink, backdrop)
    (some(ink), none) => ("▀", ink, backdrop)
    (some(ink), some(below)) => (if ink == below { "█" } else { "▀" }, ink, below)
  }
}

// Writes over a painted picture, centered on a point of the town.
pub fn Picture.label(self, edit frame: Frame, x: Int, y: Int, text: Str, look: Style) {
  column = (x - @left) * @zoom + @zoom / 2 - text.char_count() / 2
  frame.put(column, frame.rows - 1 - ((y - @bottom) * @zoom).floor_div(2), text, look)
}

test "pixels pair up into cells, and what's outside is left out" {
  var frame = Frame.new((4, 2))
  var picture = Picture.covering(frame)
  picture.left = 10
  picture.fill(5, -5, 6, 8, 1)
  picture.stamp(12, 1, ["x..", "xx."], letter => if letter == 'x' { 2 } else { none }, true)
  picture.paint(edit frame)
  expect frame.text().lines().map(line => Text(line.trim_end())) == ["▄", "█  ▀"]
}

test "a terminal twice the size shows the same view, enlarged" {
  var frame = Frame.new((160, 42))
  var picture = Picture.covering(frame)
  expect (picture.width, picture.height) == (80, 42)
  picture.fill(1, 41, 2, 1, 1)
  picture.paint(edit frame)
  expect frame.text().trim_end() == "  ████"
}
