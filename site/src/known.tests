// The dealt scenes that several files of tests use, and the spots in them. Every test counts rounds
// and a drill's scenes from zero, as the dealer does.
import ./light/camera { Spot }
import ./rules/choice { Choice }
import ./rules/deal { Ticket }
import ./rules/puzzle { Puzzle }

pub fn puzzle_for(number: Size, seed: Int = 1) -> Puzzle { deal.deal(Ticket { seed, number }) }

// Where the right arrow puts a scene's first mark.
pub const right_of_middle = Spot { x: 401, y: 300 }

// The spot that's this much of the way from an image to the truth.
pub fn corrected(image: Spot, truth: Spot, percent: Int) -> Spot {
  share = F64(percent) / 100.0
  image.moved((truth.x - image.x) * share, (truth.y - image.y) * share)
}

// In the first round of seed 1 the eye is at (0.598, 22.690, 26.620), looking down by 32.5°, and
// the straw's tip is at (-2.099, 1.150, -0.902). That's 34.79 cm ahead, where a pixel covers 0.3865
// mm.
pub const first_truth = Spot { x: 330, y: 387 }
pub const first_image = Spot { x: 296, y: 417 }

// The first round of seed 77 shows the straw's tip twice, on opposite sides of the truth. The last
// spot is past the truth as seen from the low tip.
pub const low_tip = Spot { x: 342, y: 418 }
pub const high_tip = Spot { x: 353, y: 310 }
pub const past_truth = Spot { x: 362, y: 352 }

// Its second round shows the target three times.
pub const largest_image = Spot { x: 402, y: 406 }
pub const middling_image = Spot { x: 367, y: 326 }
pub const smallest_image = Spot { x: 298, y: 404 }
pub const among_the_three = Spot { x: 350, y: 356 }

// Its third round shows a cherry just once, some way from this spot.
pub const wide_of_cherry = Spot { x: 385, y: 385 }

pub const coin_in_honey = Choice { shape: :tank, thing: :coin, drink: :honey }

// With the drill seed 1, this is near the truth in that drill's first scene.
pub const near_first_coin = Spot { x: 285, y: 375 }

// Its fourth scene is fit to play in every drink.
pub const fourth_coin = Spot { x: 435, y: 390 }
pub const above_fourth_coin = Spot { x: 435, y: 380 }
pub const top_image_in_water = Spot { x: 435, y: 333 }
