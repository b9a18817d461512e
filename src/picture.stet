// Draws the gardener's map. All that matters has its own marks, so it can be read without color.
import extra/tui { Color, Frame, Style }
import ./garden { Figure }
import ./grid { Cell, Direction }
import ./night { Night }
import ./sight { Sight }

// A cell has two rows: whoever stands there, and below that what they stand on.
pub const cell_columns = 5
pub const cell_rows = 2

// A terminal with 16 colors rounds these off, so a mark needs more than a lighter shade of its
// background.
pub const hedge_green = Color.numbered(28)
pub const lamp_yellow = Color.numbered(226)
pub const seen_style = Style { color: :numbered(179), background: :numbered(94) }
pub const reflected_style = Style { color: :numbered(117), background: :numbered(24) }
pub const lamplit_style = Style { color: :numbered(143), background: :numbered(238) }
pub const shade_style = Style { color: :numbered(97), background: :numbered(53) }
const hedge_style = Style { color: :numbered(64), background: :numbered(22) }
const watched_water = Style { color: :numbered(159), background: :numbered(26) }
const dark_water = Style { color: :numbered(26), background: :numbered(17) }

pub table color_of(figure: Figure) -> Color {
  :lion   => :numbered(221)
  :cub    => :numbered(157)
  :dancer => :numbered(218)
  :bishop => :numbered(159)
}

pub table sprite_of(figure: Figure) -> Str {
  :lion   => `{L}`
  :cub    => `(C)`
  :dancer => `\D/`
  :bishop => `/B\`
}

table gardener_sprite(facing: Direction) -> Str {
  :north => "▲@▲"
  :east  => " @►"
  :south => "▼@▼"
  :west  => "◄@ "
}

pub fn draw(edit frame: Frame, night: Night) {
  sight = night.sight()
  shades = List.filled_by(night.garden.statues.size, index => night.shade(index))
  for cell in night.garden.cells() {
    var tile = ground_tile(night, sight, cell)
    tile.add_statues(night, shades, cell, is_seen: sight.sees(cell) or night.outcome() is not none)
    if night.garden.statues.first_where(statue => statue.pedestal == cell) is some(owner) {
      tile.stamp(1, "╘═{owner.figure.letter}═╛", color_of(owner.figure))
    }

    if cell == night.gardener.cell {
      tile.stamp(0, gardener_sprite(night.gardener.facing), :numbered(231))
    }

    frame.put_frame(cell.x * cell_columns, cell.y * cell_rows, tile.frame)
  }
}

type Tile { frame: Frame, background: Color }

fn Tile.new(top: Str, bottom: Str, style: Style) -> Tile {
  var frame = Frame((cell_columns, cell_rows))
  frame.put(0, 0, top, style)
  frame.put(0, 1, bottom, style)
  Tile { frame, background: style.background }
}

// Puts text in the middle of a row.
fn Tile.stamp(edit self, row: Int, text: Str, color: Color) {
  style = Style { color, background: @background, bold: true }
  @frame.put((cell_columns + 1 - text.char_count()) / 2, row, text, style)
}

fn ground_tile(night: Night, sight: Sight, cell: Cell) -> Tile {
  match night.garden.ground(cell) {
    :hedge => Tile("♣ ♣ ♣", " ♣ ♣ ", hedge_style)
    :pool if sight.sees(cell) => Tile("≈ ≈ ≈", " ≈ ≈ ", watched_water)
    :pool => Tile("~ ~ ~", " ~ ~ ", dark_water)
    :lawn => lawn_tile(night, sight, cell)
    :lamp => lamp_tile(night, sight, cell)
  }
}

// The cell's mark goes on either side of the post.
fn lamp_tile(night: Night, sight: Sight, cell: Cell) -> Tile {
  (mark, style) = lawn_look(sight, cell)
  var tile = Tile("     ", " {mark} {mark} ", style)
  is_lit = night.lit_lamps.has(cell)
  color = if is_lit { lamp_yellow } else { Color.numbered(250) }
  tile.stamp(0, if is_lit { "-[*]-" } else { " [ ] " }, color)
  tile.stamp(1, "┴", color)
  tile
}

// A pedestal will cover the bottom row, so there the mark goes on top.
fn lawn_tile(night: Night, sight: Sight, cell: Cell) -> Tile {
  (mark, style) = lawn_look(sight, cell)
  has_pedestal = night.garden.statues.any(statue => statue.pedestal == cell)
  if has_pedestal { Tile("  {mark}  ", "     ", style) } else { Tile("     ", "  {mark}  ", style) }
}

// The dark is checkered, to help with counting cells and with following a bishop.
fn lawn_look(sight: Sight, cell: Cell) -> (Text, Style) {
  if sight.direct.has(cell) { return ("·", seen_style) }
  if sight.reflected.has(cell) { return ("°", reflected_style) }
  if sight.lamplit.has(cell) { return (",", lamplit_style) }
  (" ", Style { background: :numbered(u8(233 + (cell.x + cell.y) % 2)) })
}

fn Tile.add_statues(edit self, night: Night, shades: [Set<Cell>], cell: Cell, is_seen: Bool) {
  var letters = ""
  for index, statue in night.garden.statues {
    if not shades[index].has(cell) { continue }
    if not is_seen { self = Tile("░░░░░", "░░░░░", shade_style) }
    letters.push_char(statue.figure.letter)

    // No other statue can be in a cell where one is known to be.
    if shades[index].size == 1 {
      @stamp(0, sprite_of(statue.figure), color_of(statue.figure))
    } else {
      @stamp(
        0,
        "{letters}?",
        if letters.size == 1 { color_of(statue.figure) } else { :numbered(252) },
      )
    }
  }
}
