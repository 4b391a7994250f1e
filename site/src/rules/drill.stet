// A run of practice scenes. It has a round of its own, and knows nothing of flights or the score.
import ../light/camera { Spot }
import ./choice { Choice, Drink, is_scene_of }
import ./deal { deal_practice }
import ./habit { average_of }
import ./puzzle { Puzzle }
import ./refill { differs_only_in_liquid, refilled }
import ./round { Move, Round }
import ./shot { Shot }

pub const drill_size = 6

pub data Attempt { shot: Shot, drink: Drink, is_hinted: Bool }

// The line that a hint draws. It runs on to the picture's edge, so as not to show where the truth
// is.
pub data Way { from: Spot, to: Spot }

// `round` is the scene that's being played, `drink` is what its vessel holds now, and `is_hinted`
// says whether the way has been shown in it. `attempts` has each final mark so far.
pub type Drill {
  pub readonly choice: Choice,
  seed: Int,
  pub readonly round: Round,
  pub readonly drink: Drink,
  pub readonly is_hinted: Bool,
  pub readonly attempts: List<Attempt>,
}
  // Every scene is what the player chose, in the liquid that they last chose for it.
  claim is_scene_of(Choice { ..@choice, drink: @drink }, @round.puzzle.scene)
  claim if @round.mark is :final(_) { 1 <= @attempts.size <= 6 } else { @attempts.size < 6 }
  // A verdict is never for a liquid other than the one in the vessel.
  claim if @round.mark is :final(aim) {
    @attempts.last() is some(last)
      and last.drink == @drink
      and last.shot == Shot.of(@round.puzzle, aim)
  }

pub fn Drill.new(choice: Choice, seed: Int) -> Drill {
  claim result.choice == choice and result.drink == choice.drink and result.attempts.is_empty()
  claim result.round.mark is :unplaced and not result.is_hinted

  Drill {
    choice,
    seed,
    round: Round(deal_practice(choice, seed, 0)),
    drink: choice.drink,
    is_hinted: false,
    attempts: [],
  }
}

// The present scene's number, counted from one.
pub fn Drill.number(self) -> Int {
  if @round.mark is :final(_) { @attempts.size } else { @attempts.size + 1 }
}

pub fn Drill.is_over(self) -> Bool { @attempts.size == drill_size }

// The final mark on the present scene.
pub fn Drill.outcome(self) -> Shot? {
  if @round.mark is :final(_) { @attempts.last()?.shot } else { none }
}

pub fn Drill.make(edit self, move: Move) {
  claim @choice == old @choice and @attempts == old @attempts and @is_hinted == old @is_hinted
  claim identical(@round.puzzle, old @round.puzzle) and @drink == old @drink
  claim if old @round.mark is :final(_) { identical(@round.mark, old @round.mark) }

  @round.make(move)
}

// Does nothing once the mark is final, or if the scene wouldn't be fit to play in that drink.
pub fn Drill.refill(edit self, drink: Drink) {
  spec wanted = refilled(old @round.puzzle.scene, drink)
  claim if old @round.mark is :final(_) or drink == old @drink or Puzzle.of(wanted) is none {
    identical(self, old self)
  } else {
    @drink == drink and identical(@round.puzzle.scene, wanted) and @round.chosen_image is none
  }

  // Whatever is picked, neither the thing nor the mark moves, and no hint is given or taken back.
  claim differs_only_in_liquid(@round.puzzle.scene, old @round.puzzle.scene)
  claim identical(@round.puzzle.truth(), old @round.puzzle.truth())
  claim identical(@round.mark, old @round.mark)
  claim @choice == old @choice and @attempts == old @attempts and @is_hinted == old @is_hinted

  if @round.mark is :final(_) or drink == @drink { return }
  puzzle = Puzzle.of(refilled(@round.puzzle.scene, drink)) else return
  @round.refill(puzzle)
  @drink = drink
}

pub fn Drill.take_hint(edit self) {
  claim @is_hinted == (old @is_hinted or @round.mark is :placed(_))
  claim identical(@round, old @round) and @choice == old @choice and @attempts == old @attempts

  if @round.mark is :placed(_) { @is_hinted = true }
}

pub fn Drill.way(self) -> Way? {
  claim (result is not none) == (@is_hinted and @round.mark is :placed(_))
  claim if result is some(way) { @round.aim() is some(aim) and identical(way.from, aim.image) }

  if not @is_hinted or @round.mark is :final(_) { return none }
  image = (try @round.aim()).image
  Way { from: image, to: image.edge_beyond(@round.puzzle.truth()) }
}

// Makes the mark final. It returns false if there's no mark, or it's final already.
pub fn Drill.commit(edit self) -> Bool {
  claim result == (old @round.mark is :placed(_))
  claim @choice == old @choice and @is_hinted == old @is_hinted
  claim identical(@round.puzzle, old @round.puzzle) and @drink == old @drink
  claim if result {
    old @round.aim() is some(aim)
      and identical(@round.mark, :final(aim))
      and @attempts
        == old @attempts + [
          Attempt {
            shot: Shot.of(@round.puzzle, aim),
            drink: old @drink,
            is_hinted: old @is_hinted,
          },
        ]
  } else {
    identical(self, old self)
  }

  shot = @round.commit() else return false
  @attempts.push(Attempt { shot, drink: @drink, is_hinted: @is_hinted })
  true
}

// The same drill at its next scene.
pub fn Drill.next(self) -> Drill {
  require @round.mark is :final(_) and not @is_over()
  claim result.choice == @choice and result.drink == @choice.drink and result.attempts == @attempts
  claim result.round.mark is :unplaced and not result.is_hinted

  round = Round(deal_practice(@choice, @seed, @attempts.size))
  Drill { ..self, round, drink: @choice.drink, is_hinted: false }
}

// The average of the corrections that were made without a hint, if there are any.
pub fn unaided_average(attempts: [Attempt]) -> Int? {
  spec own =
    attempts.filter(attempt => not attempt.is_hinted).map(attempt => attempt.shot.correction)
  claim (result is none) == every attempt in attempts { attempt.is_hinted }
  claim if result is some(average) { -own.size < 2 * (average * own.size - own.sum()) <= own.size }

  // A player is never told of a lean that only their hinted marks have.
  claim if result is some(average) {
    (any attempt in attempts { not attempt.is_hinted and attempt.shot.correction <= average })
      and any attempt in attempts { not attempt.is_hinted and attempt.shot.correction >= average }
  }

  unaided = attempts.filter(attempt => not attempt.is_hinted)
  if unaided.is_empty() { return none }
  average_of(unaided.map(attempt => attempt.shot.correction))
}
