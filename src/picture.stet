// Paints the smoke as a PPM picture: pale wisps in a dark room, warmed by the ember at the source.
import shading { Rgb, Vec2, rgb, vec2 }
import vectors
import ./layout { Layout }
import ./smoke { Smoke }

const room_top = rgb(0.030, 0.040, 0.075)
const room_floor = rgb(0.075, 0.065, 0.085)
const ember = rgb(1.0, 0.48, 0.16)
const shadowed_smoke = rgb(0.42, 0.50, 0.64)
const lit_smoke = rgb(0.97, 0.96, 0.93)

// How quickly smoke hides the room as it thickens.
const opacity: F32 = 1.2

// `at` and `source` are in the grid's cells.
fn color(cloud: Smoke, grid: Layout, source: Vec2, at: Vec2) -> Rgb {
  longer_side = F32(grid.resolution)
  here = smoke.to_fine(at)
  density = cloud.density.sample(here.x, here.y)

  // The light is above and to the left, so a wisp is bright where there's less smoke that way.
  toward_light = smoke.to_fine(at - vec2(0.004, 0.006).scale(longer_side))
  relief = density - cloud.density.sample(toward_light.x, toward_light.y)
  light = shading.saturate(0.55 + 0.15 * density + 0.35 * relief / (0.5 + density))

  distance_squared = (at - source).length_squared() / (longer_side * longer_side)
  warmth = 1.0 / (1.0 + 90.0 * distance_squared)
  spark = 1.0 / (1.0 + 14_000.0 * distance_squared)
  room = room_top.mix(room_floor, at.y / F32(grid.rows)) + ember * (0.09 * warmth)
  wisp = shadowed_smoke.mix(lit_smoke, light).mix(ember, 0.4 * warmth)
  room.mix(wisp, 1.0 - (-opacity * density).exp()).mix(ember, spark)
}

fn to_byte(level: F32) -> u8 { u8((255.0 * level + 0.5).to_int_clamped(0, 255)) }

// Returns a binary PPM file.
pub fn paint(cloud: Smoke, grid: Layout, source: Vec2) -> List<u8> {
  first = grid.to_grid(vectors.vec2(0.5, 0.5)).to_f32()
  spacing = F32(grid.cells_per_pixel())
  row_bytes = 3 * grid.width
  var pixels = List.filled(row_bytes * grid.height, u8(0))
  pixels.parallel_chunks(row_bytes, (start, edit row) => {
    y = F32(start / row_bytes)
    for x in 0..grid.width {
      pixel = color(cloud, grid, source, first + vec2(F32(x), y).scale(spacing))
      row[3 * x] = to_byte(pixel.r)
      row[3 * x + 1] = to_byte(pixel.g)
      row[3 * x + 2] = to_byte(pixel.b)
    }
  })

  concat(["P6\n{grid.width} {grid.height}\n255\n", pixels])
}
