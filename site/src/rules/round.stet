import ../light/camera { Spot }
import ./puzzle { Puzzle }
import ./shot { Shot }

pub type Mark = unplaced | placed(Spot) | final(Spot)

// `fill` is the share of the liquid that is left in the vessel.
pub type Round { pub readonly puzzle: Puzzle, pub readonly mark: Mark, pub readonly fill: F64 }
  // Nobody gets to peek, since no liquid leaves before the mark is final.
  claim @mark is :final(_) or @fill == 1.0

pub fn Round.new(take puzzle: Puzzle) -> Round {
  claim result.mark is :unplaced and identical(result.puzzle, puzzle)

  Round { puzzle, mark: :unplaced, fill: 1 }
}

pub fn Round.spot(self) -> Spot? {
  match @mark {
    :unplaced => none
    :placed(spot) | :final(spot) => spot
  }
}

// Puts the mark down, or moves it, unless it's final.
pub fn Round.place(edit self, spot: Spot) {
  claim if old @mark is :final(_) {
    identical(self, old self)
  } else {
    identical(@mark, :placed(spot))
  }

  claim identical(@puzzle, old @puzzle)

  if @mark is not :final(_) { @mark = :placed(spot) }
}

// Makes the mark final, and judges it. It returns none if there's no mark, or it's final already.
pub fn Round.commit(edit self) -> Shot? {
  claim (result is not none) == (old @mark is :placed(_))
  claim if old @mark is :placed(spot) {
    identical(@mark, :final(spot)) and result == Shot.of(@puzzle, spot)
  } else {
    identical(self, old self)
  }

  claim identical(@puzzle, old @puzzle)

  :placed(spot) = @mark else return none
  @mark = :final(spot)
  Shot.of(@puzzle, spot)
}

// Drains or refills the vessel, once the mark is final.
pub fn Round.set_fill(edit self, fill: F64) {
  // The puzzle holds the target, the vessels and the viewpoint.
  claim identical(@puzzle, old @puzzle)
  claim identical(@mark, old @mark)
  claim if @mark is :final(_) and 0.0 <= fill <= 1.0 { @fill == fill }

  if @mark is :final(_) { @fill = fill.clamp(0, 1) }
}
