// The pattern of a cloth, and the rule for when it runs unbroken across a seam.
import ./grid { Cell, Placement, Turn }

// Each yarn has a letter, by which a sett is written down.
pub table Yarn | letter: Char | color: Literal {
  cream        | 'c'          | "#f0e5cb"
  peat         | 'p'          | "#644631"
  bracken      | 'b'          | "#b4602f"
  rowan        | 'r'          | "#b5352e"
  gorse        | 'g'          | "#e3b23c"
  moss         | 'm'          | "#5d7a38"
  sea          | 's'          | "#2c6a8c"
  night        | 'n'          | "#34467a"
  haar         | 'h'          | "#cfdfe0"
  thistle      | 't'          | "#7d4b86"
}

pub const threads_per_cell = 16

// The threads of one row or column of cells, from left to right or from top to bottom.
pub type Stripe = List<Yarn>

// The color sequence of a cloth. It repeats forever, and is the same in the warp and the weft.
pub type Sett { pub readonly stripes: List<Stripe> }
  claim @stripes.size > 0

// Reads a sett that has a word for each stripe, and a letter for each thread.
pub fn Sett.parse(text: Str) -> Sett? {
  var stripes = List<Stripe>()
  for word in text.words() {
    var stripe = List<Yarn>()
    for letter in word.chars {
      stripe.push(try Yarn.all.first_where(yarn => yarn.letter == letter))
    }

    if stripe.size != threads_per_cell { return none }
    stripes.push(stripe)
  }

  if stripes.is_empty() { none } else { Sett { stripes } }
}

// How many cells the pattern takes to repeat.
pub fn Sett.repeat(self) -> Int { @stripes.size }

// Which way the ribs of the twill slope, from left to right.
pub type Lean = rising | falling

// The ribs rise on the uncut cloth. A quarter turn makes them fall, and a half turn doesn't.
pub table lean(turn: Turn) -> Lean {
  :upright or :half           => :rising
  :quarter or :three_quarters => :falling
}

// How the sett runs along one axis of the table: where its first stripe is, and in which direction.
data Run { start: Int, is_backward: Bool }

fn columns_of(placement: Placement) -> Run {
  Run { start: placement.shift.x, is_backward: placement.turn is :quarter | :half }
}

fn rows_of(placement: Placement) -> Run {
  Run { start: placement.shift.y, is_backward: placement.turn is :half | :three_quarters }
}

fn Sett.stripe(self, index: Int) -> Stripe { @stripes[index.floor_mod(@stripes.size)] }

fn Sett.stripe_along(self, run: Run, at: Size) -> Stripe {
  start = run.start.floor_mod(@stripes.size)
  if run.is_backward { @stripe(start - at).reversed() } else { @stripe(at - start) }
}

// Two runs that agree for one repeat agree forever.
fn Sett.runs_agree(self, a: Run, b: Run) -> Bool {
  claim result == every at in 0..@stripes.size { @stripe_along(a, at) == @stripe_along(b, at) }

  for at in 0..@stripes.size {
    if @stripe_along(a, at) != @stripe_along(b, at) { return false }
  }

  true
}

pub type Match = perfect | colors_break | weave_breaks

// Judges a seam between pieces that lie in these two ways. If both faults are there, it's the
// weave that is named, since no sliding would cure that.
pub fn Sett.judge(self, a: Placement, b: Placement) -> Match {
  // The weave is blamed just when the two pieces' ribs would be seen to lean different ways.
  spec origin = Cell { x: 0, y: 0 }
  claim (result == :weave_breaks) == (@look(origin, a.turn).lean != @look(origin, b.turn).lean)

  if lean(a.turn) != lean(b.turn) { return :weave_breaks }
  if not @runs_agree(columns_of(a), columns_of(b)) { return :colors_break }
  if not @runs_agree(rows_of(a), rows_of(b)) { return :colors_break }
  :perfect
}

// The rest of this file says what a seam that passes looks like, and proves it.

// What the eye sees in one square of the table.
pub data Look { upright_threads: Stripe, level_threads: Stripe, lean: Lean }

// What a cell of the cloth looks like once it's turned. This shares nothing with `judge` but the
// stripes, so that it can check it.
pub fn Sett.look(self, cell: Cell, turn: Turn) -> Look {
  woven = Look { upright_threads: @stripe(cell.x), level_threads: @stripe(cell.y), lean: :rising }
  match turn {
    :upright => woven
    :quarter => woven.turned_a_quarter()
    :half => woven.turned_a_quarter().turned_a_quarter()
    :three_quarters => woven.turned_a_quarter().turned_a_quarter().turned_a_quarter()
  }
}

fn Look.turned_a_quarter(self) -> Look {
  Look {
    upright_threads: @level_threads.reversed(),
    level_threads: @upright_threads,
    lean: if @lean == :rising { :falling } else { :rising },
  }
}

// What an endless, uncut cloth that lay in this way would show on a square.
pub spec fn Sett.uncut(self, placement: Placement, square: Cell) -> Look {
  Look {
    upright_threads: @stripe_along(columns_of(placement), square.x.floor_mod(@stripes.size)),
    level_threads: @stripe_along(rows_of(placement), square.y.floor_mod(@stripes.size)),
    lean: lean(placement.turn),
  }
}

// Each cell of a piece shows what the uncut cloth would show where it lies.
pub proof fn a_piece_shows_the_cloth(sett: Sett, placement: Placement, cell: Cell, square: Cell) {
  require placement.puts(cell, square)
  claim sett.look(cell, placement.turn) == sett.uncut(placement, square)

  is_sideways = placement.turn is :quarter | :three_quarters
  runs_repeat(sett, columns_of(placement), square.x, if is_sideways { cell.y } else { cell.x })
  runs_repeat(sett, rows_of(placement), square.y, if is_sideways { cell.x } else { cell.y })
}

proof fn runs_repeat(sett: Sett, run: Run, at: Int, index: Int) {
  require Int.min_value() <= index <= Int.max_value()  // It's a cell's coordinate.
  require index == if run.is_backward { run.start - at } else { at - run.start }
  claim sett.stripe_along(run, at.floor_mod(sett.stripes.size))
    == if run.is_backward { sett.stripe(index).reversed() } else { sett.stripe(index) }

  differences_repeat(at, run.start, sett.stripes.size)
  differences_repeat(run.start, at, sett.stripes.size)
}

proof fn differences_repeat(a: Int, b: Int, size: Int) {
  require size > 0
  claim (a.floor_mod(size) - b.floor_mod(size)).floor_mod(size) == (a - b).floor_mod(size)
}

// A seam passes just when the two pieces, carried on across it, would look the same everywhere.
pub proof fn seams_are_judged_by_the_threads(sett: Sett, a: Placement, b: Placement) {
  claim (sett.judge(a, b) == :perfect)
    == every square: Cell { sett.uncut(a, square) == sett.uncut(b, square) }

  prove sett.uncut(a, Cell { x: 0, y: 0 }).lean == lean(a.turn)
  prove every at in 0..sett.stripes.size {
    sett.uncut(a, Cell { x: at, y: at }) == Look {
      upright_threads: sett.stripe_along(columns_of(a), at),
      level_threads: sett.stripe_along(rows_of(a), at),
      lean: lean(a.turn),
    }
  }
}

// One square is enough to see whether a seam passes. It's so in each of the mill's cloths, which is
// tested (cloths.tests).
pub spec fn Sett.is_legible(self) -> Bool {
  every a: Placement {
    every b: Placement {
      every square: Cell {
        if @uncut(a, square) == @uncut(b, square) { @judge(a, b) == :perfect }
      }
    }
  }
}

pub spec fn Sett.can_show(self, cell: Cell, look: Look) -> Bool {
  any turn: Turn { @look(cell, turn) == look }
}

pub spec fn Look.turns_into(self, other: Look) -> Bool {
  quarter = @turned_a_quarter()
  half = quarter.turned_a_quarter()
  other == self or other == quarter or other == half or other == half.turned_a_quarter()
}

// Whichever way a cell lies, turning it from there shows all that it can show.
pub proof fn turning_shows_the_same_looks(sett: Sett, cell: Cell, turn: Turn) {
  claim every look: Look {
    sett.can_show(cell, look) == sett.look(cell, turn).turns_into(look)
  }

  prove sett.look(cell, :upright) == sett.look(cell, :three_quarters).turned_a_quarter()
}
