import ../light/camera { Spot }
import ./puzzle { Puzzle }
import ./refill { differs_only_in_liquid }
import ./shot { Aim, Shot }

pub type Mark = unplaced | placed(Spot) | final(Aim)

// A press chooses an image if it's within this many pixels of the image's middle.
const choosing_reach = 20.0

// `chosen_image` is the rank of the one that the player has said they're aiming from. `fill` is the
// share of the liquid that is left in the vessel.
pub type Round {
  pub readonly puzzle: Puzzle,
  pub readonly mark: Mark,
  pub readonly chosen_image: Int?,
  pub readonly fill: F64,
}
  // A mark is only ever judged from one of the round's own images.
  claim if @chosen_image is some(rank) { 0 <= rank < @puzzle.images.size }
  claim if @mark is :final(aim) {
    any image in @puzzle.images { identical(image, aim.image) }
  }
  // Nobody gets to peek, since no liquid leaves before the mark is final.
  claim @mark is :final(_) or @fill == 1.0

pub fn Round.new(take puzzle: Puzzle) -> Round {
  claim result.mark is :unplaced
    and result.chosen_image is none
    and identical(result.puzzle, puzzle)

  Round { puzzle, mark: :unplaced, chosen_image: none, fill: 1 }
}

// The mark, with the image that it will be judged from, or has been.
pub fn Round.aim(self) -> Aim? {
  claim (result is none) == (@mark is :unplaced)
  claim if @mark is :final(aim) { identical(result, some(aim)) }
  claim if @mark is :placed(mark) and result is some(aim) {
    identical(aim.mark, mark)
      and if @chosen_image is some(rank) {
        identical(aim.image, @puzzle.images[rank])
      } else {
        identical(aim.image, @puzzle.image_nearest(mark))
      }
  }

  match (@mark, @chosen_image) {
    (:unplaced, _) => none
    (:placed(mark), none) => Aim.from_nearest(@puzzle, mark)
    (:placed(mark), some(rank)) => Aim { image: @puzzle.images[rank], mark }
    (:final(aim), _) => aim
  }
}

// Puts the mark down, or moves it, unless it's final.
pub fn Round.place(edit self, spot: Spot) {
  claim if old @mark is :final(_) {
    identical(self, old self)
  } else {
    identical(@mark, :placed(spot))
  }

  claim identical(@puzzle, old @puzzle) and @chosen_image == old @chosen_image

  if @mark is not :final(_) { @mark = :placed(spot) }
}

// Chooses the image that a press landed on, if there is one and the mark isn't final.
pub fn Round.choose_at(edit self, press: Spot) {
  spec nearest = (old @puzzle).image_nearest(press)
  claim if old @mark is not :final(_) and nearest.distance_to(press) <= 20.0 {
    @chosen_image is some(rank) and @puzzle.images[rank] == nearest
  } else {
    identical(self, old self)
  }

  // No image is out of reach behind another.
  claim every rank, pressed in @puzzle.images {
    if identical(pressed, press) and @mark is not :final(_) { @chosen_image == rank }
  }

  claim identical(@puzzle, old @puzzle) and identical(@mark, old @mark)

  if @mark is :final(_) { return }
  prove every spot in @puzzle.images { spot != press or spot.distance_to(press) == 0.0 } by {
    camera.equal_spots_are_no_distance_apart(spot, press)
  }

  image = @puzzle.image_nearest(press)
  if image.distance_to(press) <= choosing_reach { @chosen_image = @puzzle.rank_of(image) }
}

// Chooses the next smaller image, or the largest after the smallest, while the mark is placed.
pub fn Round.choose_next(edit self) {
  claim if old @mark is :placed(_) {
    old @aim() is some(aim) and any rank, image in @puzzle.images {
      image == aim.image and @chosen_image == (rank + 1) % @puzzle.images.size
    }
  } else {
    identical(self, old self)
  }

  claim identical(@puzzle, old @puzzle) and identical(@mark, old @mark)

  :placed(mark) = @mark else return
  rank = @chosen_image else @puzzle.rank_of(@puzzle.image_nearest(mark))
  @chosen_image = (rank + 1) % @puzzle.images.size
}

// Makes the mark final, and judges it. It returns none if there's no mark, or it's final already.
pub fn Round.commit(edit self) -> Shot? {
  claim (result is not none) == (old @mark is :placed(_))
  claim if old @mark is :placed(_) {
    old @aim() is some(aim) and identical(@mark, :final(aim)) and result == Shot.of(@puzzle, aim)
  } else {
    identical(self, old self)
  }

  claim identical(@puzzle, old @puzzle)

  if @mark is :final(_) { return none }
  aim = try @aim()
  @mark = :final(aim)
  Shot.of(@puzzle, aim)
}

// Goes on with the same scene in another liquid. Its images are others, so none stays chosen.
pub fn Round.refill(edit self, take puzzle: Puzzle) {
  proved require @mark is not :final(_) and differs_only_in_liquid(puzzle.scene, @puzzle.scene)
  claim identical(@puzzle, puzzle) and identical(@mark, old @mark) and @chosen_image is none

  @puzzle = puzzle
  @chosen_image = none
}

// Drains the vessel or pours it back, once the mark is final.
pub fn Round.set_fill(edit self, fill: F64) {
  // The puzzle holds the target, the vessels and the viewpoint.
  claim identical(@puzzle, old @puzzle)
  claim identical(@mark, old @mark)
  claim if @mark is :final(_) and 0.0 <= fill <= 1.0 { @fill == fill }

  if @mark is :final(_) { @fill = fill.clamp(0, 1) }
}

// All that can be done to a round, short of making its mark final.
pub type Move = place(Spot) | choose_at(Spot) | choose_next | set_fill(F64)

pub fn Round.make(edit self, move: Move) {
  claim identical(@puzzle, old @puzzle)
  claim if old @mark is :final(_) { identical(@mark, old @mark) } else { @mark is not :final(_) }

  match move {
    :place(spot) => @place(spot)
    :choose_at(press) => @choose_at(press)
    :choose_next => @choose_next()
    :set_fill(fill) => @set_fill(fill)
  }
}
