// The shader for what everything else stands on: the tiled floor, the pavement and the road.
import shading { Rgb, Vec2, abs, floor, fract, noise, smoothstep, step, vec2 }
import ../floor/plan { floor_depth, world_size }
import ./palette

const tile: F32 = 8
const curb: F32 = floor_depth + 7

pub fn ground_color(at: Vec2, pixel: F32) -> Rgb {
  color = if at.y < floor_depth {
    tiles(at, pixel)
  } else if at.y < curb {
    paving(at, pixel)
  } else {
    road(at, pixel)
  }

  // The light falls away beyond the edges of the world.
  outside = ((at - world_size / 2).abs() - world_size / 2).max(Vec2.zero()).length()
  color.mix(palette.night, smoothstep(0, 30, outside))
}

// It's 1.0 on lines that are `spacing` apart, and 0.0 between them.
fn seam(place: F32, spacing: F32, pixel: F32) -> F32 {
  smoothstep(0.08 + pixel, 0, abs(fract(place / spacing + 0.5) - 0.5) * spacing)
}

fn tiles(at: Vec2, pixel: F32) -> Rgb {
  wear = noise((at / tile).map(floor) * 7.3)
  grout = max(seam(at.x, tile, pixel), seam(at.y, tile, pixel))
  wall_shadow = smoothstep(floor_depth - 3, floor_depth, at.y)
  palette.concrete * ((0.92 + wear * 0.16) * (1 - grout * 0.25) * (1 - wall_shadow * 0.5))
}

fn paving(at: Vec2, pixel: F32) -> Rgb {
  is_edge = step(curb - 0.7, at.y) + step(at.y, floor_depth + 0.9)
  palette.pavement * max(1 - seam(at.x, 5, pixel) * 0.35, is_edge * 1.7)
}

fn road(at: Vec2, pixel: F32) -> Rgb {
  dash = (vec2(fract(at.x / 10) * 10 - 5, at.y - world_size.y + 1.5).abs() - vec2(2.4, 0.2))
  palette.asphalt.mix(palette.steel, smoothstep(pixel, -pixel, max(dash.x, dash.y)) * 0.3)
}
