// The shapes of the ribbons that fan out from the centered step to a column of cards. Heights are
// in pixels. A fan is 100 units wide, and is stretched to fill whatever room there is.

// The thickness of all of a step's calls together.
pub const trunk = 150.0
pub const card_gap = 6.0

// Cards are centered on the hub up to this height, and the rest hang below. That keeps the hub on
// the first screen, however many streams it has.
const max_centered_height = 440.0

// Streams that go round a trap have no count, so they're drawn to dwarf those that have one.
const endless_trunk = 120.0

// `card_y` and `hub_y` are the middles of the ribbon's ends, measured from the middle of the hub.
pub data Ribbon { thickness: F64, card_height: F64, card_y: F64, hub_y: F64 }

// A volume of none is an endless one.
pub fn lay_out(volumes: [F64?], least_card_height: F64) -> List<Ribbon> {
  thicknesses = thicknesses_of(volumes)
  heights = thicknesses.map(thickness => max(thickness, least_card_height))

  var ribbons = List<Ribbon>()
  var card_top = -min(column_height(heights), max_centered_height) / 2.0
  var hub_top = -thicknesses.sum() / 2.0
  for at, thickness in thicknesses {
    card_height = heights[at]
    ribbons.push(Ribbon {
      thickness,
      card_height,
      card_y: card_top + card_height / 2.0,
      hub_y: hub_top + thickness / 2.0,
    })

    card_top += card_height + card_gap
    hub_top += thickness
  }

  ribbons
}

// How far the cards hang below those that are centered.
pub fn overhang(ribbons: [Ribbon]) -> F64 {
  max(column_height(ribbons.map(ribbon => ribbon.card_height)) - max_centered_height, 0.0)
}

fn column_height(heights: [F64]) -> F64 { heights.sum() + card_gap * F64(heights.size - 1) }

fn thicknesses_of(volumes: [F64?]) -> List<F64> {
  endless = volumes.count(volume => volume is none)
  total = volumes.sum(volume => volume else 0.0)
  room = if endless == 0 { trunk } else { trunk - endless_trunk }
  volumes.map(volume => match volume {
    none => endless_trunk / F64(endless)
    some(calls) => if total == 0.0 { 0.0 } else { calls / total * room }
  })
}

test "ribbons meet the hub edge to edge, each as thick as its part of the calls" {
  expect lay_out([some(300.0), some(100.0)], 48.0) == [
    Ribbon { thickness: 112.5, card_height: 112.5, card_y: -27.0, hub_y: -18.75 },
    Ribbon { thickness: 37.5, card_height: 48.0, card_y: 59.25, hub_y: 56.25 },
  ]
}

expect thicknesses_of([some(0.0), none]) == [0.0, 120.0]
expect thicknesses_of([none, some(9.0), none]) == [60.0, 30.0, 60.0]
