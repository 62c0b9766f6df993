// Works out how a frame looks on a terminal with a light or a dark theme.
import colors
import extra/tui { Color, Frame, Style }
import ./grid { Square }

// The terminal's own colors, as entries in its palette of 256.
pub table Theme  | ink: u8 | paper: u8 {
  black_on_white | 16      | 231
  white_on_black | 231     | 16
}

pub data Cell { glyph: Char, style: Style }

pub fn cells_of(frame: Frame) -> List<List<Cell>> {
  frame.runs().map(runs => {
    var row =
      runs.flat_map(run => run.text.char_list().map(glyph => Cell { glyph, style: run.style }))
    row.grow_to(frame.columns, Cell { glyph: ' ', style: Style {} })
    row
  })
}

// Returns the column and row at which this text starts.
pub fn place_of(frame: Frame, text: Str) -> (Int, Int) {
  lines = frame.text().lines().map(line => copy line)
  row = lines.find_where(line => line.contains(text)) else panic("it isn't on the screen")
  (lines[row].cut_text(text).0.char_count(), row)
}

// Returns the first cell of a square's lower row, which is where its shading starts.
pub fn corner_of(cells: [List<Cell>], square: Square) -> Cell {
  cells[3 * square.row + 3][5 * square.column + 1]
}

// Returns the color behind each kind of ground in the legend, from plain sight to out of sight.
pub fn legends_grounds(frame: Frame) -> List<Color> {
  cells = cells_of(frame)
  ["•  in plain sight", "_  only feet show", "·  out of sight"].map(entry => {
    (x, y) = place_of(frame, entry)
    cells[y][x].style.background
  })
}

// Returns what a terminal of 80 by 24 shows after this output.
pub fn shown_after(output: [u8]) -> Frame {
  var pane = tui.Pane.new(80, 24, 0)
  _ = pane.push(output)
  pane.frame(0)
}

// Returns the frame as it comes out on a terminal with these colors.
pub fn shown_with(support: colors.ColorSupport, frame: Frame) -> Frame {
  var display = tui.Display.new(tui.Modes { palette: support })
  shown_after(display.draw(frame))
}

const xterms_sixteen: [[Int; 3]; 16] = [
  [0, 0, 0],
  [205, 0, 0],
  [0, 205, 0],
  [205, 205, 0],
  [0, 0, 238],
  [205, 0, 205],
  [0, 205, 205],
  [229, 229, 229],
  [127, 127, 127],
  [255, 0, 0],
  [0, 255, 0],
  [255, 255, 0],
  [92, 92, 255],
  [255, 0, 255],
  [0, 255, 255],
  [255, 255, 255],
]

const named: [Color; 8] = [:black, :red, :green, :yellow, :blue, :magenta, :cyan, :white]

// Returns a color's red, green and blue. Themes differ on the first 16, so these are xterm's.
fn channels(color: Color, usual: u8) -> [Int; 3] {
  match color {
    :usual => channels(:numbered(usual), usual)
    :numbered(entry) if entry >= 232 => [8 + 10 * (Int(entry) - 232); 3]
    :numbered(entry) if entry >= 16 => {
      (cube, levels) = (Int(entry) - 16, [0, 95, 135, 175, 215, 255])
      [levels[cube / 36], levels[cube / 6 % 6], levels[cube % 6]]
    }
    :numbered(entry) => xterms_sixteen[entry]
    else => xterms_sixteen[named.find(color) else panic("the game has no true colors")]
  }
}

// This and `contrast` are as WCAG defines them.
fn luminance(color: [Int; 3]) -> F64 {
  linear = color.map(channel => {
    level = F64(channel) / 255.0
    if level <= 0.04045 { level / 12.92 } else { ((level + 0.055) / 1.055).pow(2.4) }
  })

  0.2126 * linear[0] + 0.7152 * linear[1] + 0.0722 * linear[2]
}

// Returns 1 for two colors that are as light as each other, and 21 for black and white.
pub fn contrast(a: F64, b: F64) -> F64 { (max(a, b) + 0.05) / (min(a, b) + 0.05) }

// Returns the luminance of the cell's glyph, and of what's behind it.
pub fn Cell.ink_and_paper(self, theme: Theme) -> (F64, F64) {
  var ink = channels(@style.color, theme.ink), paper = channels(@style.background, theme.paper)
  if @style.reverse { swap(edit ink, edit paper) }
  if @style.dim {
    for at in 0..3 { ink[at] = (ink[at] + paper[at]) / 2 }
  }

  (luminance(ink), luminance(paper))
}

// Some terminals draw a bold named color as its bright one, so this takes the worse of the two.
pub fn Cell.contrast(self, theme: Theme) -> F64 {
  var brightened = self
  if @style.bold and named.find(@style.color) is some(entry) {
    brightened.style.color = :numbered(u8(entry + 8))
  }

  ((ink, paper), (bright_ink, bright_paper)) =
    (@ink_and_paper(theme), brightened.ink_and_paper(theme))
  min(contrast(ink, paper), contrast(bright_ink, bright_paper))
}

// Returns the hue of the cell's glyph in degrees, as Oklab has it, or none if it's nearly gray.
pub fn Cell.hue(self, theme: Theme) -> F64? {
  [red, green, blue] = channels(@style.color, theme.ink)
  (_, a, b) = colors.rgb(u8(red), u8(green), u8(blue)).to_oklab()
  if a.hypot(b) < 0.1 { none } else { b.atan2(a).to_degrees() }
}

// Returns the luminance of most of the cell.
pub fn Cell.fill(self, theme: Theme) -> F64 {
  (ink, paper) = @ink_and_paper(theme)
  if @glyph == '█' { ink } else { paper }
}
