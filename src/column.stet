// Draws a pit's column of snow, with a label for each layer and the breaks that tapping has found.
import extra/tui { Color, Frame, Run }
import ./calendar
import ./paint { run, strong }
import ./pit { Break, Pit }
import ./snow { Grain, Snowpack }

// Each grain has a texture as well as a color, for terminals that have no colors.
data Look { texture: Str, color: Color }

table look(grain: Grain) -> Look {
  :powder    => Look { texture: "* ", color: paint.white }
  :settled   => Look { texture: ". ", color: paint.gray }
  :wind_slab => Look { texture: "//", color: paint.wind_slab }
  :crust     => Look { texture: "==", color: paint.crust }
  :sugar     => Look { texture: "^^", color: paint.sugar }
}

pub fn grain_name(grain: Grain) -> Run { strong(grain.title, look(grain).color) }

const least_cm_per_row = 3

// Gives every layer a row, however thin it is, and shares out the rest by depth.
fn share_rows(column: Snowpack, rows: Int) -> List<Int> {
  claim result.size == column.layers.size

  var shares = List.filled(column.layers.size, 1)
  for _ in column.layers.size..rows {
    depths = List.filled_by(shares.size, at => column.layers[at].depth * 10 / (shares[at] + 1))
    thickest = depths.find_max_by(depth => depth) else break
    if depths[thickest] < least_cm_per_row * 10 { break }
    shares[thickest] += 1
  }

  shares
}

// The snow above each break slips one cell out of line with the snow below it.
const slips = [0, 1, 2, 1]
const max_slip = 2

const scale_width = 5
const label_width = 34

// `cursor` is the layer to point at. The column scrolls to it if it's too tall for the frame. A
// narrow frame leaves out the dates.
pub fn draw(edit frame: Frame, dug: Pit, cursor: Size) {
  if dug.column.layers.is_empty() {
    return frame.put(scale_width, 0, "A slide has left bare ground.", paint.ink(paint.gray))
  }

  width = (frame.columns - scale_width - max_slip - label_width).clamp(10, 24) / 2 * 2
  shares = share_rows(dug.column, frame.rows)
  hidden = max(shares.sum() - frame.rows, 0)
  var row = -(shares[cursor + 1..].sum() - frame.rows / 2).clamp(0, hidden)
  for at, layer in reverse dug.column.layers {
    slip = slips[dug.breaks().count(found => found.layer < at) % slips.size]
    Look { texture, color } = look(layer.grain)
    for line in row..row + shares[at] {
      frame.put(scale_width + slip, line, texture.repeat(width / 2), paint.ink(paint.night, color))
    }

    frame.put(0, row, if at == cursor { "▶" } else { " " }, paint.bold(paint.gold))
    frame.put(1, row, "{dug.column.depth_above(at)}".pad_start(3), paint.ink(paint.gray))
    frame.put_row(scale_width + width + max_slip + 1, row, label(dug, at, frame.columns >= 50))
    row += shares[at]
  }
}

fn label(dug: Pit, at: Size, has_dates: Bool) -> List<Run> {
  layer = dug.column.layers[at]
  var runs: List<Run> = [grain_name(layer.grain), run(" ".repeat(10 - layer.grain.title.size))]
  if has_dates {
    runs.push(run(calendar.dates(layer.first_day, layer.last_day).pad_end(14), paint.gray))
  }

  if dug.seen(at) is some(found) { runs.push(break_tag(found)) }
  runs
}

pub fn break_tag(found: Break) -> Run {
  if not found.pops { return run("crumbles", paint.gray) }
  strong("POP {found.tap}", swing_color(pit.swing(found.tap)))
}

pub table swing_color(swing: pit.Swing) -> Color {
  :wrist    => paint.red
  :elbow    => paint.gold
  :shoulder => paint.green
}
