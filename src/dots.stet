// A picture made of braille characters, each of which has 2 by 4 dots and one color.
import extra/tui

// The bit of a braille character for each dot, by its row and column.
const dot_bits: [[u8; 2]; 4] = [[0x01, 0x08], [0x02, 0x10], [0x04, 0x20], [0x40, 0x80]]
const blank_braille: u32 = 0x2800

// A cell shows only its foremost layer, so that a ball's color doesn't spill onto what's behind it.
pub type Layer = scenery | trail | ball

pub data Pen { layer: Layer, style: tui.Style }

type Cell { dots: u8, pen: Pen }

pub type Dots { columns: Size, rows: Size, cells: List<Cell> }

pub fn Dots.new(columns: Size, rows: Size) -> Dots {
  blank = Cell { dots: 0, pen: Pen { layer: :scenery, style: tui.Style {} } }
  Dots { columns, rows, cells: List.filled(columns * rows, blank) }
}

// x and y are in dots from the top left. What's outside the picture is left out.
pub fn Dots.plot(edit self, x: F64, y: F64, pen: Pen) {
  if @cells.is_empty() { return }
  column = x.round().to_int(0, 2 * @columns - 1) else return
  row = y.round().to_int(0, 4 * @rows - 1) else return
  edit cell = @cells[row / 4 * @columns + column / 2]
  if Int(pen.layer) < Int(cell.pen.layer) { return }
  behind = if pen.layer == cell.pen.layer { cell.dots } else { 0 }
  cell = Cell { dots: behind | dot_bits[row % 4][column % 2], pen }
}

// Plots the points that `at` gives from 0 to 1, closely enough for a curve of that length.
pub fn Dots.curve(edit self, length: F64, pen: Pen, at: fn(F64) -> (F64, F64)) {
  steps = whole_dots(length) + 1
  for step in 0..=steps {
    (x, y) = at(F64(step) / F64(steps))
    @plot(x, y, pen)
  }
}

pub fn Dots.line(edit self, from: (F64, F64), to: (F64, F64), pen: Pen) {
  (across, down) = (to.0 - from.0, to.1 - from.1)
  @curve(max(across.abs(), down.abs()), pen, done => (from.0 + done * across, from.1 + done * down))
}

pub fn Dots.disc(edit self, center: (F64, F64), radius: F64, pen: Pen) {
  reach = whole_dots(radius)
  for down in -reach..=reach {
    for across in -reach..=reach {
      if F64(across * across + down * down) > radius * radius { continue }
      @plot(center.0 + F64(across), center.1 + F64(down), pen)
    }
  }
}

pub fn Dots.put_on(self, edit frame: tui.Frame, top: Int) {
  for index, cell in @cells {
    if cell.dots == 0 { continue }
    symbol = Char.of(blank_braille + cell.dots) else panic("braille has all 256 characters")
    frame.put(index % @columns, top + index / @columns, "{symbol}", cell.pen.style)
  }
}

fn whole_dots(length: F64) -> Int { length.ceil().to_int() else panic("a length is finite") }
