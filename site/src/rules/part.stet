// The kinds of part, and what each is made from.

// A part comes after everything that goes into it. The last is what the shop makes: a bicycle with
// a rider on it. Times are in ticks, which are sixtieths of a second.
pub table Part | plural: Str  | bin_size: Int | build_ticks: Int {
  spoke        | "spokes"     | 6             | 14
  tire         | "tires"      | 2             | 90
  tube         | "tubes"      | 6             | 21
  screw        | "screws"     | 3             | 38
  pad          | "pads"       | 2             | 60
  cog          | "cogs"       | 1             | 170
  rim          | "rims"       | 2             | 80
  pedal        | "pedals"     | 2             | 70
  wheel        | "wheels"     | 1             | 84
  frame        | "frames"     | 1             | 140
  handlebar    | "handlebars" | 1             | 170
  saddle       | "saddles"    | 1             | 160
  crank        | "cranks"     | 1             | 160
  bicycle      | "bicycles"   | 1             | 140
  ride         | "rides"      | 1             | 30
}

// The pieces that a bench picks up to make one product. Raw parts need none.
pub fn recipe(product: Part) -> List<Part> {
  claim every part in result { Int(part) < Int(product) }

  match product {
    :spoke | :tire | :tube | :screw | :pad | :cog => []
    :rim => [:tube]
    :pedal => [:pad, :screw]
    :wheel => [:rim, :spoke, :spoke, :spoke, :spoke, :spoke, :spoke, :tire]
    :frame => [:tube, :tube, :tube, :tube, :tube, :tube]
    :handlebar => [:tube, :screw]
    :saddle => [:pad, :screw, :screw]
    :crank => [:cog, :pedal, :pedal]
    :bicycle => [:frame, :wheel, :wheel, :crank, :handlebar, :saddle]
    :ride => [:bicycle]
  }
}

// The list of parts: how many of each are inside a finished product, at any depth. It's written
// out by hand, and not worked out from the recipes, so that each is a check on the other.
pub table listed(product: Part, part: Part) -> Int {
  :rim              | :tube                             => 1
  :pedal            | :pad or :screw                    => 1
  :wheel            | :rim or :tube or :tire            => 1
  :wheel            | :spoke                            => 6
  :frame            | :tube                             => 6
  :handlebar        | :tube or :screw                   => 1
  :saddle           | :pad                              => 1
  :saddle           | :screw                            => 2
  :crank            | :cog                              => 1
  :crank            | :pedal or :pad or :screw          => 2
  :bicycle or :ride | :spoke                            => 12
  :bicycle or :ride | :tube                             => 9
  :bicycle or :ride | :screw                            => 5
  :bicycle or :ride | :pad                              => 3
  :bicycle or :ride | :tire or :rim or :wheel or :pedal => 2
  :bicycle or :ride | :cog or :crank or :frame or :handlebar or :saddle => 1
  :ride             | :bicycle                          => 1
  _                 | _                                 => 0
}
