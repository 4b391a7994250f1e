// Scenes that are simple enough to work out by hand.
import ./camera { Camera }
import ./space { vec }
import ./target { Target }
import ./vessel { Layer, Vessel }
import ./world { Scene }

// The middle of the picture meets the water at (0, 8.53, 3), 30 cm away and at 45°. The light goes
// on at asin(sin 45° / 1.33) = 32.118° from the vertical, so 8 cm down it has gone 5.022 cm further
// back, to the middle of the coin.
pub fn coin_in_tank() -> Scene {
  Scene {
    camera: Camera.facing(vec(0, 8.53, 3), 30, 45),
    vessel: Vessel {
      shape: :tank,
      foot: vec(0, 0, 0),
      radius: 9,
      height: 9,
      layers: [Layer { liquid: :water, top: 8.53 }],
    },
    target: Target { thing: :coin, center: vec(0, 0.53, -2.022) },
  }
}
