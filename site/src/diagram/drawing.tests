import ../playing { puzzle_for }

data Writing { text: Text, at: Point }

// Draws the diagram at rest, and returns what was written on it.
fn writing_on(round: Round, vantage: Vantage) -> List<Writing> {
  earlier = Pen.write.calls.size
  draw(round, vantage, 1, none)
  Pen.write.calls[earlier..].map(call => Writing { text: call.args.text, at: call.args.at })
}

fn locked_in(puzzle: Puzzle, mark: Spot) -> Round {
  var round = Round(puzzle)
  round.place(mark)
  _ = round.commit()
  round
}

test "the diagram labels its scale and the eye, and no bend until the mark is final" {
  puzzle = puzzle_for(2, seed: 77)
  expect writing_on(Round(puzzle), Vantage {}).map(label => label.text) == ["5 cm", "you"]
  expect writing_on(locked_in(puzzle, Spot { x: 385, y: 385 }), Vantage {}).size == 4
}
