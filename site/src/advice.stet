// The advice under the mat, which tells the player the one thing that matters most just now.
import ./bench { Bench }
import ./dead_end { is_dead_end }
import ./rug { Inspection }
import ./survey { Survey }

pub type Tone = plain | overlap | colors | weave | dead_end | good
pub data Advice { text: Text, tone: Tone = :plain }

pub fn advise(bench: Bench, found: Inspection, survey: Survey) -> Advice {
  if found.is_perfect() and bench.is_unpicked {
    return Advice { text: "The rug is unpicked. Mend, cut or move its pieces." }
  }

  if found.is_perfect() {
    return Advice {
      text: "A perfect match. The checks run unbroken from edge to edge.",
      tone: :good,
    }
  }

  fault(found, bench.puzzle.side) else warning(survey) else Advice { text: next_step(bench, found) }
}

fn fault(found: Inspection, side: Int) -> Advice? {
  doubled = Set.of(found.doubled).size
  if doubled > 0 {
    return Advice {
      text: "The cloth overlaps on {doubled.with_noun("square", "squares")}.",
      tone: :overlap,
    }
  }

  seams = found.open_seams(side)
  if seams.any(seam => seam.verdict == :weave_breaks) {
    return Advice {
      text: "The weave leans the wrong way across a seam. Give a piece a quarter turn.",
      tone: :weave,
    }
  }

  if seams.any(seam => seam.verdict == :colors_break) {
    return Advice { text: "The weave matches, but the checks break across a seam.", tone: :colors }
  }

  none
}

// What's wrong with the laid cloth, though no mark shows it.
fn warning(survey: Survey) -> Advice? {
  if survey.pattern is none and not survey.laid.is_empty() {
    return Advice { text: "The pieces in the square don’t share one pattern.", tone: :colors }
  }

  if is_dead_end(survey) {
    return Advice {
      text: "A dead end. With Move, drag a bare square to shift the cloth. It may need turning.",
      tone: :dead_end,
    }
  }

  none
}

fn next_step(bench: Bench, found: Inspection) -> Text {
  is_frame_empty = found.bare.size == bench.puzzle.side * bench.puzzle.side
  match bench.tool {
    :cut if not bench.chalked_cuts().is_empty() => "Drag along the pink chalk to cut the cloth."
    :cut if bench.work.cuts.is_empty() =>
      "Drag along the lines between the checks to cut the cloth."
    :cut => "Cut from edge to edge, or by way of a hole, to free a piece."
    :mend => "Drag along a cut to close it. Its two sides have to lie as they were woven."
    :move if is_frame_empty => "Drag the cloth into the chalk square. Tap a piece to turn it."
    :move => "{found.bare.size.with_noun("square is", "squares are")} still bare."
  }
}
