// The words at the top of the mat, which say what the chalk means, whether it's Hint's or that of
// "From here".
import ./bench { Bench }
import ./grid { Turn }

pub fn caption(bench: Bench) -> Text {
  if bench.guide is some(guide) {
    price = bench.puzzle.price(guide.promised)
    return "From here it can be made in {guide.promised} pieces, for £{price}."
      + turning(guide.turn_left(bench.work, bench.puzzle.sett))
  }

  is_used_up = bench.hint is :some_cuts | :all_cuts and bench.chalked_cuts().is_empty()
  if is_used_up { "You’ve made every cut that was chalked." } else { bench.hint.caption }
}

table turning(turn: Turn) -> Str {
  :upright        => ""
  :quarter        => " Give the piece a quarter turn."
  :half           => " Give the piece a half turn."
  :three_quarters => " Give the piece three quarter turns."
}
