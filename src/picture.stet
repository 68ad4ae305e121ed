// A picture of the map, with the districts outlined. A large scene is sampled down to fit a screen.
import ./energy { Micrometers }
import ./grid { Frame }
import ./png { Color }
import ./zones { Zones }

const max_side = 2048

// The colors for 0, 2, 4, 6, 8 and 10 mm. The scale is fixed, so that days can be compared.
const stops: List<Color> = [
  (236, 219, 184),
  (224, 150, 66),
  (232, 216, 88),
  (88, 176, 92),
  (16, 112, 104),
  (16, 56, 88),
]

const shades_per_stop = 40
const micrometers_per_shade = 50

// Positions in the palette.
const deepest_shade = 200
const water_shade = 201
const unseen_shade = 202
const boundary_shade = 203

fn mix(from: u8, to: u8, shade: Int) -> u8 {
  u8(Int(from) + (Int(to) - Int(from)) * shade / shades_per_stop)
}

fn palette() -> List<Color> {
  var colors = List<Color>()
  for i in 1..stops.size {
    (from, to) = (stops[i - 1], stops[i])
    for shade in 0..shades_per_stop {
      colors.push((mix(from.0, to.0, shade), mix(from.1, to.1, shade), mix(from.2, to.2, shade)))
    }
  }

  colors.extend([stops[stops.size - 1], (110, 170, 240), (250, 250, 250), (30, 30, 30)])
  colors
}

fn shade_of(used: Micrometers) -> u8 {
  if used == energy.unseen { return unseen_shade }
  if used == energy.open_water { return water_shade }
  u8(min(Int(used) / micrometers_per_shade, deepest_shade))
}

// The picture shows every row and column that's a multiple of this.
fn stride(frame: Frame) -> Size { max(frame.columns, frame.rows).ceil_div(max_side) }

// Adds the picture's line for a row of the scene, if it has one.
pub fn add_line(edit shades: List<u8>, used: [Micrometers], row: Size, zones: Zones, frame: Frame) {
  step = stride(frame)
  if row % step != 0 { return }

  var to_west = zones.district_at(0, row)
  for column in 0..frame.columns by step {
    here = zones.district_at(column, row)
    is_boundary = here != to_west or (row > 0 and here != zones.district_at(column, row - step))
    shades.push(if is_boundary { boundary_shade } else { shade_of(used[column]) })
    to_west = here
  }
}

pub fn encode(shades: [u8], frame: Frame) -> List<u8> {
  png.encode(shades, frame.columns.ceil_div(stride(frame)), palette())
}
