// Where everything stands. The floor is measured in units of about a hand's breadth, with y
// running down, and a street runs along the bottom of it.
import shading { Vec2, vec2 }
import ../rules/part { Part }

pub const world_size = vec2(176, 128)
pub const floor_depth: F32 = 110

const usual_half = vec2(7.5, 5.5)

// A station's number is its bench's place in the factory. The spare ones begin with no belts.
pub table Station | label: Str     | product: Part | center: Vec2  | half: Vec2 {
  spokes          | "Spokes"       | :spoke        | vec2(13, 12)  | usual_half
  tires           | "Tires"        | :tire         | vec2(42, 23)  | usual_half
  tubes           | "Tubes"        | :tube         | vec2(13, 38)  | usual_half
  spare_screws    | "Spare screws" | :screw        | vec2(13, 58)  | usual_half
  screws          | "Screws"       | :screw        | vec2(13, 77)  | usual_half
  pads            | "Pads"         | :pad          | vec2(49, 86)  | usual_half
  cogs            | "Cogs"         | :cog          | vec2(13, 100) | usual_half
  rims            | "Rims"         | :rim          | vec2(56, 36)  | usual_half
  pedals          | "Pedals"       | :pedal        | vec2(85, 92)  | usual_half
  wheels          | "Wheels"       | :wheel        | vec2(92, 27)  | vec2(8, 7)
  spare_wheels    | "Spare wheels" | :wheel        | vec2(114, 13) | vec2(8, 7)
  frames          | "Frames"       | :frame        | vec2(88, 47)  | vec2(9, 6)
  handlebars      | "Handlebars"   | :handlebar    | vec2(64, 61)  | usual_half
  saddles         | "Saddles"      | :saddle       | vec2(94, 73)  | usual_half
  cranks          | "Cranks"       | :crank        | vec2(118, 91) | usual_half
  bicycles        | "Bicycles"     | :bicycle      | vec2(151, 53) | vec2(17, 13)
  shop            | "Shop"         | :ride         | vec2(150, 98) | vec2(12, 8)
}

// Whether a point is on the bench, or within `margin` of it.
pub fn Station.covers(self, point: Vec2, margin: F32 = 0) -> Bool {
  offset = (point - @center).abs()
  offset.x <= @half.x + margin and offset.y <= @half.y + margin
}

pub fn station_at(point: Vec2) -> Station? {
  Station.all.first_where(it => it.covers(point, margin: 1))
}

// A belt of the plan, with the cards that it starts with. Its path begins on one bench and ends on
// the other.
pub data PlannedBelt { from: Station, to: Station, cards: Int, path: List<Vec2> }

fn belt(from: Station, to: Station, cards: Int, path: [(F32, F32)]) -> PlannedBelt {
  PlannedBelt { from, to, cards, path: points_of(path) }
}

fn points_of(path: [(F32, F32)]) -> List<Vec2> { path.map(((x, y)) => vec2(x, y)) }

pub fn first_belts() -> List<PlannedBelt> {
  [
    belt(:spokes, :wheels, 5, [(13, 11), (56, 9), (72, 22), (92, 22)]),
    belt(:tires, :wheels, 3, [(42, 22), (60, 22), (68, 27), (92, 27)]),
    belt(:tubes, :rims, 2, [(13, 33.5), (30, 33.5), (38, 36), (56, 36)]),
    belt(:tubes, :frames, 4, [(13, 38.2), (30, 38.2), (44, 47.5), (88, 47.5)]),
    belt(:tubes, :handlebars, 2, [(13, 43), (27, 43), (42, 58.5), (64, 58.5)]),
    belt(:screws, :handlebars, 2, [(13, 72.3), (30, 72.3), (42, 63.5), (64, 63.5)]),
    belt(:screws, :saddles, 3, [(13, 77), (34, 77), (54, 70.5), (94, 70.5)]),
    belt(:screws, :pedals, 3, [(13, 81.7), (27, 81.7), (38, 97), (64, 97), (70, 94.5), (85, 94.5)]),
    belt(:pads, :saddles, 2, [(49, 83.5), (64, 83.5), (74, 75.5), (94, 75.5)]),
    belt(:pads, :pedals, 3, [(49, 88.5), (85, 89.5)]),
    belt(:cogs, :cranks, 5, [
      (13, 101), (34, 101), (44, 104.5), (92, 104.5), (102, 94.5), (118, 94.5),
    ]),
    belt(:rims, :wheels, 2, [(56, 37), (70, 37), (76, 32), (92, 32)]),
    belt(:pedals, :cranks, 2, [(85, 91), (96, 91), (102, 88.5), (118, 88.5)]),
    belt(:wheels, :bicycles, 5, [(92, 28), (112, 28), (122, 44), (151, 44)]),
    belt(:frames, :bicycles, 3, [(88, 46), (106, 46), (116, 50), (151, 50)]),
    belt(:handlebars, :bicycles, 4, [(64, 61), (100, 61), (116, 56), (151, 56)]),
    belt(:saddles, :bicycles, 3, [(94, 73), (112, 73), (122, 62), (151, 62)]),
    belt(:cranks, :bicycles, 3, [(118, 90), (132, 90), (141, 78), (141, 53)]),
    belt(:bicycles, :shop, 3, [(162, 53), (162, 74), (155.8, 83), (155.8, 98)]),
  ]
}

// The path for a belt that's laid without being drawn. Every belt that fits has one.
pub fn usual_path(from: Station, to: Station) -> List<Vec2> {
  first_belts().first_where(belt => belt.from == from and belt.to == to)?.path
    else points_of(spare_path(from, to))
}

// These paths are kept clear for the spare benches. They cross other belts, but run along none.
fn spare_path(from: Station, to: Station) -> List<(F32, F32)> {
  match (from, to) {
    (:spokes, :spare_wheels) => [(13, 7), (24, 7), (32, 3.6), (84, 3.6), (96, 7.5), (114, 7.5)]
    (:tires, :spare_wheels) => [(42, 17.5), (54, 17.5), (74, 9), (90, 9), (98, 12.3), (114, 12.3)]
    (:rims, :spare_wheels) => [(56, 32), (67, 32), (74, 14), (92, 13.5), (100, 17.5), (114, 17.5)]
    (:spare_wheels, :bicycles) => [(114, 17), (126, 17), (127, 31), (139, 33), (139, 53)]
    (:spare_screws, :handlebars) => [
      (13, 53.3), (26, 53.3), (35, 49.6), (44, 52.2), (57.5, 52.2), (58, 56),
    ]
    (:spare_screws, :saddles) => [
      (13, 58), (35, 58), (50, 75), (61, 75.5), (68, 83.5), (76, 83), (87, 79.4),
    ]
    (:spare_screws, :pedals) => [
      (13, 62.7), (28, 62.7), (37.5, 84), (38.6, 100.5), (46, 100.7), (66, 100.8), (72, 99.8),
      (79, 98.2),
    ]
    else => panic("no belt fits there")
  }
}
