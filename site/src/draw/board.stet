// The board in the corner, where the raw parts of the last bicycle that was sold are laid out.
import math { pi }
import shading { Vec2, smoothstep, srgb, vec2 }
import ../rules/kit { Piece }
import ../rules/part { Part, listed }
import ./palette
import ./parts { draw_part }
import ./pen { Pen }
import ./sketch { Sketch }

pub const board_center = vec2(152.5, 16)
pub const board_half = vec2(20.5, 13)
const felt = srgb(0x14202f)

// Where one kind of part hangs, from the middle of the board.
pub data Row { part: Part, middle: Vec2, spacing: F32, size: F32 }

pub const rows: List<Row> = [
  Row { part: :spoke, middle: vec2(-10, -6), spacing: 1.25, size: 2.9 },
  Row { part: :tube, middle: vec2(9, -6), spacing: 1.9, size: 2.9 },
  Row { part: :screw, middle: vec2(-13.6, 5.4), spacing: 2.1, size: 1.8 },
  Row { part: :pad, middle: vec2(-3.2, 5.4), spacing: 2.1, size: 2 },
  Row { part: :tire, middle: vec2(6.6, 5.4), spacing: 5, size: 2.3 },
  Row { part: :cog, middle: vec2(15.6, 5.4), spacing: 0, size: 2.1 },
]

// After each sale, the parts are hung up one after another. Until the first, the board shows the
// ghosts of the list.
pub fn draw_board(edit sketch: Sketch, sale: Piece?, ticks_since_sale: Int) {
  sketch.shadow(board_center, board_half, 0.6)
  sketch.box(board_center, board_half, 1.2, felt)
  sketch.box(board_center, board_half, 1.2, palette.paint(sale?.serial else 0) * 0.5, outline: 0.45)
  ghost = if sale is none { some(palette.concrete * 2) } else { none }
  var hung = 0
  for row in rows {
    count = sale?.inside.count(part => part == row.part) else listed(:bicycle, row.part)
    for i in 0..count {
      at = board_center + row.middle + vec2((F32(i) - F32(count - 1) / 2) * row.spacing, 0)
      size = row.size * (0.5 + 0.5 * smoothstep(0, 12, F32(ticks_since_sale - hung)))
      draw_part(edit sketch, row.part, Pen { ..Pen(at, size, angle: F32(pi / 2)), ghost })
      hung += 1
    }
  }
}
