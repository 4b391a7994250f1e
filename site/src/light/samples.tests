// Scenes that the tests share. The first is simple enough to work out by hand.
import ./camera { Camera }
import ./space { vec }
import ./target { Target }
import ./vessel { Layer, Vessel }
import ./world { Scene }

// The middle of the picture meets the water at (0, 8.53, 3), 30 cm away and at 45°. The light goes
// on at asin(sin 45° / 1.33) = 32.118° from the vertical, so 8 cm down it has gone 5.022 cm further
// back, to the middle of the coin.
pub fn coin_in_tank() -> Scene {
  Scene {
    camera: Camera.facing(vec(0, 8.53, 3), 30, 45),
    vessel: Vessel {
      shape: :tank,
      foot: vec(0, 0, 0),
      radius: 9,
      height: 9,
      layers: [Layer { liquid: :water, top: 8.53 }],
    },
    target: Target { thing: :coin, center: vec(0, 0.53, -2.022) },
  }
}

// The marble's largest image is low on the left, where it runs into a reflection.
pub fn marble_by_its_reflection() -> Scene {
  Scene {
    camera: Camera.facing(vec(-0.56, 5.17, 0), 31.6, 40.8),
    vessel: Vessel {
      shape: :bowl,
      foot: vec(0, 0, 0),
      radius: 6.89,
      height: 10.33,
      layers: [Layer { liquid: :mint, top: 3.72 }, Layer { liquid: :water, top: 7.44 }],
    },
    target: Target { thing: :marble, center: vec(-2.52, 1.26, -1.67) },
  }
}

// The prism's right face shows a second straw, whose tip the two layers break into slivers.
pub fn thin_straw_in_prism() -> Scene {
  Scene {
    camera: Camera.facing(vec(-0.47, 5.08, 0), 35, 30.7),
    vessel: Vessel {
      shape: :prism,
      foot: vec(0, 0, 0),
      radius: 4.07,
      height: 10.16,
      turn: -52.5,
      layers: [Layer { liquid: :honey, top: 4.33 }, Layer { liquid: :water, top: 8.65 }],
    },
    target: Target {
      thing: :straw,
      center: vec(-0.9, 1.15, -0.2),
      lean: vec(0.53, 0.78, -0.33).normalize_or_zero(),
    },
  }
}

// The cherry is drawn out into a band, which passes under its true place.
pub fn stretched_cherry() -> Scene {
  Scene {
    camera: Camera.facing(vec(-0.57, 5.27, 0), 30.1, 14.6),
    vessel: Vessel {
      shape: :tumbler,
      foot: vec(0, 0, 0),
      radius: 4.28,
      height: 10.55,
      layers: [Layer { liquid: :honey, top: 9 }],
    },
    target: Target { thing: :cherry, center: vec(-0.43, 1.01, -7.59) },
  }
}

// The prism's back walls mirror the marble, and each reflection looks just like it.
pub fn mirrored_marble() -> Scene {
  Scene {
    camera: Camera.facing(vec(0.95, 5.3, 0), 32.9, 27.5),
    vessel: Vessel {
      shape: :prism,
      foot: vec(0, 0, 0),
      radius: 3.68,
      height: 10.6,
      turn: -19.5,
      layers: [Layer { liquid: :curacao, top: 8.57 }],
    },
    target: Target { thing: :marble, center: vec(1.45, 1.26, -3.33) },
  }
}

// The bowl's rim acts as a prism, and shows a small image of the coin at about (385, 276).
pub fn coin_under_rim() -> Scene {
  Scene {
    camera: Camera.facing(vec(0.5385, 5.142, 0), 31.511, 40.894),
    vessel: Vessel {
      shape: :bowl,
      foot: vec(0, 0, 0),
      radius: 6.856,
      height: 10.284,
      layers: [Layer { liquid: :honey, top: 4.027 }, Layer { liquid: :water, top: 8.054 }],
    },
    target: Target { thing: :coin, center: vec(0.074, 0.53, 1.625) },
  }
}

// The prism's rims cut the marble's upper image into three pieces, of which the outer two would be
// ringed 15 pixels apart.
pub fn marble_in_three_pieces() -> Scene {
  Scene {
    camera: Camera.facing(vec(-0.8022, 4.7893, 0), 33.0735, 38.436),
    vessel: Vessel {
      shape: :prism,
      foot: vec(0, 0, 0),
      radius: 3.7173,
      height: 9.5786,
      turn: 48.089,
      layers: [Layer { liquid: :rose, top: 7.3531 }],
    },
    target: Target { thing: :marble, center: vec(-1.5973, 1.26, 0.2984) },
  }
}

// The straw stands in the tank's near corner, and its tip shows through both walls, side by side.
pub fn tips_at_a_corner() -> Scene {
  Scene {
    camera: Camera.facing(vec(-0.89718, 4.88614, 0), 35.66078, 20.51195),
    vessel: Vessel {
      shape: :tank,
      foot: vec(0, 0, 0),
      radius: 4.76491,
      height: 9.77229,
      turn: -36.64543,
      layers: [Layer { liquid: :curacao, top: 4.08725 }, Layer { liquid: :water, top: 8.1745 }],
    },
    target: Target {
      thing: :straw,
      center: vec(2.56365, 1.15, 6.65156),
      lean: vec(-0.03165, 0.65618, -0.75394).normalize_or_zero(),
    },
  }
}
