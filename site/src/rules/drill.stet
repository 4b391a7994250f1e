// A run of practice scenes. It has a round of its own, and knows nothing of flights or the score.
import ./choice { Choice, is_scene_of }
import ./deal { deal_practice }
import ./round { Move, Round }
import ./shot { Shot }

pub const drill_size = 6

// `round` is the scene that's being played, and `shots` has each final mark so far.
pub type Drill {
  pub readonly choice: Choice,
  seed: Int,
  pub readonly round: Round,
  pub readonly shots: List<Shot>,
}
  // Every scene is what the player chose.
  claim is_scene_of(@choice, @round.puzzle.scene)
  claim if @round.mark is :final(_) { 1 <= @shots.size <= 6 } else { @shots.size < 6 }

pub fn Drill.new(choice: Choice, seed: Int) -> Drill {
  claim result.choice == choice and result.shots.is_empty() and result.round.mark is :unplaced

  Drill { choice, seed, round: Round(deal_practice(choice, seed, 0)), shots: [] }
}

// The present scene's number, counted from one.
pub fn Drill.number(self) -> Int {
  if @round.mark is :final(_) { @shots.size } else { @shots.size + 1 }
}

pub fn Drill.is_over(self) -> Bool { @shots.size == drill_size }

// The final mark on the present scene.
pub fn Drill.outcome(self) -> Shot? {
  if @round.mark is :final(_) { @shots.last() } else { none }
}

pub fn Drill.make(edit self, move: Move) {
  claim @choice == old @choice and @shots == old @shots

  @round.make(move)
}

// Makes the mark final. It returns false if there's no mark, or it's final already.
pub fn Drill.commit(edit self) -> Bool {
  claim result == (old @round.mark is :placed(_)) and @choice == old @choice
  claim if result {
    old @round.aim() is some(aim)
      and identical(@round.mark, :final(aim))
      and @shots == old @shots + [Shot.of(@round.puzzle, aim)]
  } else {
    identical(self, old self)
  }

  shot = @round.commit() else return false
  @shots.push(shot)
  true
}

// The same drill at its next scene.
pub fn Drill.next(self) -> Drill {
  require @round.mark is :final(_) and not @is_over()
  claim result.choice == @choice and result.shots == @shots and result.round.mark is :unplaced

  Drill { ..self, round: Round(deal_practice(@choice, @seed, @shots.size)) }
}
