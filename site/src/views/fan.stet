// The shapes of the ribbons that fan out from the centered step to a column of cards. Heights are
// in pixels. A fan is 100 units wide, and is stretched to fill whatever room there is.

// The thickness of all of a step's calls together.
pub const trunk = 150.0
pub const card_gap = 6.0

const least_card_height = 48.0
const endless_thickness = 14.0

// `card_y` and `hub_y` are the middles of the ribbon's ends, measured from the middle of the fan.
pub data Ribbon { thickness: F64, card_height: F64, card_y: F64, hub_y: F64 }

// A volume of none is an endless one.
pub fn lay_out(volumes: [F64?]) -> List<Ribbon> {
  total = volumes.sum(volume => volume else 0.0)
  thicknesses = volumes.map(volume => thickness_of(volume, total))
  heights = thicknesses.map(thickness => max(thickness, least_card_height))

  var ribbons = List<Ribbon>()
  var card_top = -(heights.sum() + card_gap * F64(heights.size - 1)) / 2.0
  var hub_top = -thicknesses.sum() / 2.0
  for at, thickness in thicknesses {
    card_height = heights[at]
    ribbons.push(Ribbon {
      thickness,
      card_height,
      card_y: card_top + card_height / 2.0,
      hub_y: hub_top + thickness / 2.0,
    })

    card_top += card_height + card_gap
    hub_top += thickness
  }

  ribbons
}

fn thickness_of(volume: F64?, total: F64) -> F64 {
  calls = volume else return endless_thickness
  if total == 0.0 { 0.0 } else { calls / total * trunk }
}

test "ribbons meet the hub edge to edge, each as thick as its part of the calls" {
  expect lay_out([some(300.0), some(100.0)]) == [
    Ribbon { thickness: 112.5, card_height: 112.5, card_y: -27.0, hub_y: -18.75 },
    Ribbon { thickness: 37.5, card_height: 48.0, card_y: 59.25, hub_y: 56.25 },
  ]
}

expect lay_out([some(0.0), none]).map(ribbon => ribbon.thickness) == [0.0, endless_thickness]
