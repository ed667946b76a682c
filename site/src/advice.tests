import ./book
import ./grid { Placement, Turn }
import ./mat { Mat }
import ./puzzle { Puzzle }
import ./work { Work }

// Every place on the mat where the whole remnant can be laid, at this turn.
fn slides(puzzle: Puzzle, turn: Turn) -> List<Work> {
  mat = Mat.for_puzzle(puzzle)
  mat.area.cells()
    .map(square => puzzle.uncut(Placement.putting(puzzle.cells()[0], square, turn)))
    .filter(work => work.patches().all(patch => mat.area.has(patch.square)))
    .filter(work => not Survey.of(puzzle, work).laid.is_empty())
}

test "wherever no slide leads out of a dead end, a turn does, and the advice speaks of one" {
  set_time_limit(120s)
  var stuck = Set<Text>()
  for remnant in book.remnants {
    puzzle = remnant.puzzle()
    hopeless = Turn.all.filter(
      turn => slides(puzzle, turn).all(work => is_dead_end(Survey.of(puzzle, work)))
    )
    expect hopeless.size < Turn.all.size
    for work in hopeless.flat_map(turn => slides(puzzle, turn)) {
      bench = Bench(puzzle, saved: work)
      words = advise(bench, puzzle.inspect(work), bench.survey()).text
      expect words.contains("dead end") and words.contains("turn")
      stuck.add(remnant.id)
    }
  }

  expect stuck.keys() == ["darn", "about", "stile", "comb", "hedge", "tide"]
}
