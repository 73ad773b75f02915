// The valley seen from the dam: a terrace for each street, and the water that still covers some.
import extra/tui { Color, Frame, Style }
import ./game { Game }

pub const width = 25

// The rows of a street, from the top.
type Part = roofs | walls | ground

const street_rows = Part.all.size
const house_pitch = 5

const sky: Color = :numbered(153)
const sun: Color = :numbered(229)
const night_sky: Color = :numbered(17)
const hill: Color = :numbered(101)
const slope: Color = :numbered(58)
const ground: Color = :numbered(94)
const silt: Color = :numbered(245)
const tile: Color = :numbered(166)
const plaster: Color = :numbered(137)
const lamp: Color = :numbered(227)
const dark: Color = :numbered(235)
const ripple: Color = :numbered(74)

// From the surface down.
const water: [Color; 4] = [:numbered(31), :numbered(25), :numbered(18), :numbered(17)]
const shadow: Color = :numbered(110)

// `waterline` is how many rows of the terraces are dry, and `beat` moves the ripples.
pub data Weather { waterline: Size = 0, beat: u8 = 0 }

// The water falls a row at each beat, until the player's street is dry.
pub fn Weather.tick(edit self, dry_streets: Size) {
  @beat = @beat +% 1
  if @waterline < dry_streets * street_rows { @waterline += 1 }
}

// `pointer` is the house to point at, on the player's street.
pub fn draw(edit frame: Frame, game: Game, weather: Weather, pointer: Size?) {
  streets = game.village.streets

  // Spare rows go to the sky, apart from one for the river. Without enough rows, the view follows
  // the player down.
  spare = frame.rows - streets.size * street_rows - 1
  top = if spare >= 0 { spare } else { min(0, frame.rows - (game.depth + 2) * street_rows) }
  draw_sky(edit frame, top, is_night: game.is_finished())

  for row in max(top, 0)..frame.rows {
    terrace_row = row - top
    (depth, part) = (terrace_row / street_rows, Part.all[terrace_row % street_rows])
    below_surface = terrace_row - weather.waterline
    if below_surface < 0 {
      frame.put(0, row, " ".repeat(width), Style { background: slope })
      draw_dry_row(edit frame, row, game, depth, part)
    } else {
      background = water[min(below_surface / 2, water.size - 1)]
      draw_water(edit frame, row, below_surface, weather.beat, background)
      if depth >= streets.size { continue }
      for column in house_columns(game, depth) {
        frame.put(column, row, drowned_glyphs(part), Style { color: shadow, background })
      }
    }
  }

  if pointer is some(house) {
    column = house_columns(game, game.depth)[house] + 1
    row = top + (game.depth + 1) * street_rows - 1
    frame.put(column, row, "▲▲", Style { color: sun, background: ground })
  }
}

fn draw_sky(edit frame: Frame, rows: Int, is_night: Bool) {
  background = if is_night { night_sky } else { sky }
  for row in 0..rows { frame.put(0, row, " ".repeat(width), Style { background }) }

  light = Style { color: sun, background }
  if is_night {
    frame.put(0, rows - 3, "  ·      *     ·      ·", light)
    frame.put(0, rows - 2, "      ·     ·      *", light)
  } else {
    frame.put(18, rows - 3, "▗▄▖", light)
    frame.put(18, rows - 2, "▝▀▘", light)
  }

  frame.put(0, rows - 1, "▅▆▇██▇▆▅▄▃▃▄▅▆▆▅▄▃▂▂▃▄▅▆▇", Style { color: hill, background })
}

// Ripples are thick at the surface and sparse below it.
fn draw_water(edit frame: Frame, row: Int, below_surface: Int, beat: u8, background: Color) {
  frame.put(0, row, " ".repeat(width), Style { background })
  spacing = if below_surface == 0 { 4 } else { 16 }
  for column in 0..width {
    if (column + below_surface * 7 + beat / 2) % spacing == 0 {
      frame.put(column, row, "~", Style { color: ripple, background })
    }
  }
}

// How a house looks. The glyphs differ as well as the colors, for terminals that have none.
table Look | roof: Str | roof_color: Color | windows: Str | window_color: Color
    | wall_color: Color {
  empty   | "▄█▄▖" | silt | "□□" | dark | silt
  claimed | "▄██▄" | tile | "■■" | lamp | plaster
}

// Every other street is set a little to the right, so that the houses don't line up.
fn house_columns(game: Game, depth: Size) -> List<Int> {
  count = game.village.streets[depth].signs.size
  first = (width - count * house_pitch) / 2 + depth % 2
  List.filled_by(count, house => first + house * house_pitch)
}

fn draw_dry_row(edit frame: Frame, row: Int, game: Game, depth: Size, part: Part) {
  if part is :ground {
    frame.put(0, row, "▀".repeat(width), Style { color: ground, background: slope })
  }

  for house, column in house_columns(game, depth) {
    is_claimed = depth < game.depth or (depth == game.depth and game.houses[house].is_claimed)
    look: Look = if is_claimed { :claimed } else { :empty }
    match part {
      :roofs =>
        frame.put(column, row, look.roof, Style { color: look.roof_color, background: slope })
      :walls => {
        frame.put(column, row, "▐  ▌", Style { color: look.wall_color, background: slope })
        frame.put(column + 1, row, look.windows, Style {
          color: look.window_color,
          background: look.wall_color,
        })
      }
      :ground => {}
    }
  }
}

table drowned_glyphs(part: Part) -> Str {
  :roofs  => " ░░ "
  :walls  => "░░░░"
  :ground => ""
}
