// A picture of the map, with the districts outlined. A large scene is sampled down to fit a screen.
// Until the map is saved, its pixels wait in a temporary file, the sketch, and not in memory.
import io
import ./energy { Micrometers }
import ./grid { Frame, Rows }
import ./png { Color }
import ./zones { Run, Zones }

const max_side = 2048

// The colors for 0, 2, 4, 6, 8 and 10 mm. The scale is fixed, so that days can be compared.
const stops: List<Color> = [
  (236, 219, 184),
  (224, 150, 66),
  (232, 216, 88),
  (88, 176, 92),
  (16, 112, 104),
  (16, 56, 88),
]

const shades_per_stop = 40
const micrometers_per_shade = 50

// Positions in the palette.
const deepest_shade = 200
const water_shade = 201
const unseen_shade = 202
const boundary_shade = 203

fn mix(from: u8, to: u8, shade: Int) -> u8 {
  u8(Int(from) + (Int(to) - Int(from)) * shade / shades_per_stop)
}

fn palette() -> List<Color> {
  var colors = List<Color>()
  for i in 1..stops.size {
    (from, to) = (stops[i - 1], stops[i])
    for shade in 0..shades_per_stop {
      colors.push((mix(from.0, to.0, shade), mix(from.1, to.1, shade), mix(from.2, to.2, shade)))
    }
  }

  colors.extend([stops[stops.size - 1], (110, 170, 240), (250, 250, 250), (30, 30, 30)])
  colors
}

fn shade_of(used: Micrometers) -> u8 {
  if used == energy.unseen { return unseen_shade }
  if used == energy.open_water { return water_shade }
  u8(min(Int(used) / micrometers_per_shade, deepest_shade))
}

// The picture shows every row and column that's a multiple of this.
fn stride(frame: Frame) -> Size { max(frame.columns, frame.rows).ceil_div(max_side) }

fn width(frame: Frame) -> Size { frame.columns.ceil_div(stride(frame)) }

// Draws the picture's lines for some adjacent rows of the scene. `above` has the district of each
// pixel of the last line, and is empty until the first.
pub type Painter { frame: Frame, first_line: Size, above: List<Int> = [], shades: List<u8> = [] }

pub fn Painter.new(frame: Frame, rows: Rows) -> Painter {
  Painter { frame, first_line: rows.start.ceil_div(stride(frame)) }
}

// The district of each pixel of a line, or -1 for one that has none.
fn districts_along(runs: [Run], frame: Frame) -> List<Int> {
  step = stride(frame)
  var districts = List.filled(width(frame), -1)
  for run in runs {
    districts[run.start.ceil_div(step)..run.end.ceil_div(step)].fill(run.zone)
  }

  districts
}

// Adds the picture's line for the next row, if it has one. `runs` are that row's.
pub fn Painter.add_row(
  edit self,
  row: Size,
  runs: [Run],
  zones: Zones,
  used_at: fn(Int) -> Micrometers,
) {
  step = stride(@frame)
  if row % step != 0 { return }

  if @above.is_empty() {
    row_above = max(row - step, 0)
    @above = districts_along(zones.runs(Rows { start: row_above, end: row_above + 1 })[0], @frame)
  }

  here = districts_along(runs, @frame)
  var to_west = here[0]
  for i, district in here {
    is_boundary = district != to_west or district != @above[i]
    @shades.push(if is_boundary { boundary_shade } else { shade_of(used_at(i * step)) })
    to_west = district
  }

  @above = here
}

pub fn Painter.save(self, sketch: io.File) {
  if not @shades.is_empty() { sketch.write_at(@first_line * width(@frame), @shades) }
}

// Gives the PNG's bytes to `add`, once painters have saved every row.
pub fn write(sketch: io.File, frame: Frame, add: fn([u8]) fails io.Error) {
  var encoder = png.Encoder.start(width(frame), frame.rows.ceil_div(stride(frame)), palette(), add)
  sketch.read_with(shades => encoder.add_pixels(shades, add))
  encoder.finish(add)
}
