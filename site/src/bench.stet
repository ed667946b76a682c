// A remnant that's being worked on, and what the player's hand is doing to it.
import extra/undo
import ./drag { Drag }
import ./grid { Cell, Edge }
import ./guide { Guide, can_guide }
import ./hint { Hint }
import ./mat { Mat }
import ./pile { smallest_new_piece, top_cell }
import ./point { Point }
import ./puzzle { Puzzle }
import ./stroke { Stroke }
import ./survey { Survey }
import ./work { Work }

pub type Tool = cut | move | mend

type Gesture = idle | tracing(Stroke) | dragging(Drag)

pub type Bench {
  pub readonly puzzle: Puzzle,
  pub readonly mat: Mat,
  pub readonly work: Work,
  pub readonly tool: Tool = :cut,
  pub readonly chosen: Cell? = none,  // The cell that the chosen piece turns about.
  pub readonly history: undo.History<Work> = undo.History<Work>.new(),
  pub readonly is_unpicked: Bool = false,  // The cloth makes a rug, but is being left unsewn.
  pub readonly hint: Hint = :unasked,
  pub readonly guide: Guide? = none,  // What "From here" has chalked.
  gesture: Gesture = :idle,
}
  // Whatever the player does, every cell of the remnant is on the table once, and no other is.
  claim @work.has_the_cloth_of(@puzzle.solution)

  // So it is in the work that an interrupted drag goes back to.
  claim if @gesture is :dragging(drag) { drag.before.has_the_cloth_of(@puzzle.solution) }

  // All through a drag, the carried cells have moved alike, and nothing else has changed.
  claim if @gesture is :dragging(drag) { @work.is_shifted(drag.before, drag.cells, drag.motion) }

  // In a shift, those are the cells of the pieces that were laid.
  claim if @gesture is :dragging(drag) and drag.is_shift { drag.carries_all_laid(@puzzle.side) }

  // There's only ever one kind of chalk on the table.
  claim @guide is none or @hint == :unasked
  claim every method { identical(@puzzle, old @puzzle) }

pub fn Bench.new(take puzzle: Puzzle, take saved: Work? = none) -> Bench {
  proved require if saved is some(work) { work.has_the_cloth_of(puzzle.solution) }
  claim identical(result.puzzle, old puzzle)
  claim if (old saved) is some(work) {
    identical(result.work, work)
  } else {
    result.work.is_whole_at(result.mat.home)
  }

  mat = Mat.for_puzzle(puzzle)
  work = saved else puzzle.uncut(mat.home)
  Bench { tool: if work.pieces().size > 1 { :move } else { :cut }, work, puzzle, mat }
}

pub fn Bench.is_idle(self) -> Bool { @gesture is :idle }
pub fn Bench.is_dragging(self) -> Bool { @gesture is :dragging(_) }
pub fn Bench.is_shifting(self) -> Bool { @gesture is :dragging(drag) and drag.is_shift }

// The work as it stands, leaving out a move that hasn't been finished.
pub fn Bench.settled_work(self) -> Work {
  claim result.has_the_cloth_of(@puzzle.solution)

  if @gesture is :dragging(drag) { drag.before } else { @work }
}

fn Bench.carried(self) -> List<Cell> {
  if @gesture is :dragging(drag) { drag.cells } else { [] }
}

pub fn Bench.survey(self) -> Survey { Survey.of(@puzzle, @work, carried: @carried()) }

pub fn Bench.is_untouched(self) -> Bool { @work == @puzzle.uncut(@mat.home) }
pub fn Bench.can_turn(self) -> Bool { @is_dragging() or (@tool == :move and @chosen is not none) }

// Whether Turn would turn this piece.
pub fn Bench.would_turn(self, piece: [Cell]) -> Bool {
  if @gesture is :dragging(drag) { return drag.cells.has(piece[0]) }
  @can_turn() and piece.any(cell => cell == @chosen)
}

// The lines that would be cut or mended if the player let go now.
pub fn Bench.traced_lines(self) -> List<Edge> {
  if @gesture is :tracing(stroke) { stroke.lines() } else { [] }
}

fn Bench.chalk(self) -> List<Edge> {
  if @guide is some(guide) { guide.cuts } else { @hint.cuts(@puzzle) }
}

// The cuts that are chalked on the cloth, and haven't been made yet.
pub fn Bench.chalked_cuts(self) -> List<Edge> { @chalk().filter(cut => not @work.cuts.has(cut)) }

pub fn Bench.show_hint(edit self, hint: Hint) {
  @guide = none
  @hint = hint
}

pub fn Bench.guide_from_here(edit self) {
  claim identical(@settled_work(), old @settled_work()) and identical(@history, old @history)

  // Cloth that was being carried goes back to where it lay, and it's judged there.
  @cancel()
  if not can_guide(@puzzle.inspect(@work), @survey()) { return }
  guide = Guide.of(@puzzle, @work) else panic("there's no plan, though it isn't a dead end")
  @tool = if guide.cuts.is_empty() { :move } else { :cut }
  @choose(guide.piece.cells)
  @hint = :unasked
  @guide = guide
}

fn Bench.choose(edit self, piece: [Cell]) { @chosen = piece[piece.size / 2] }

pub fn Bench.choose_tool(edit self, tool: Tool) {
  @cancel()
  @tool = tool
}

// The square that's held, if the cloth has been turned since it was picked up.
pub fn Bench.turned_square(self) -> Cell? {
  if @gesture is :dragging(drag) { drag.turned_square() } else { none }
}

pub fn Bench.press(edit self, point: Point) {
  claim identical(@settled_work(), old @settled_work())

  @cancel()
  if @tool != :move {
    @gesture = :tracing(Stroke(point.kept_in(@mat.area)))
    return
  }

  @chosen = top_cell(@work, point.square())
  if @chosen is some(cell) {
    @gesture = :dragging(Drag.of_piece(@work, cell, point))
  } else if Drag.of_all_laid(@work, @puzzle.side, point) is some(shift) {
    @gesture = :dragging(shift)
  }
}

// Whether a drag to this point could change anything. Most of a pointer's moves stay within one
// square, and a page that asks this first needn't be drawn again for them.
pub fn Bench.would_follow(self, point: Point) -> Bool {
  match @gesture {
    :idle => false
    :tracing(stroke) => stroke.would_follow(point)
    :dragging(drag) => drag.would_follow(point)
  }
}

pub fn Bench.drag(edit self, point: Point) {
  claim identical(@settled_work(), old @settled_work())

  if edit @gesture is :tracing(stroke) { stroke.follow(point.kept_in(@mat.area)) }
  if edit @gesture is :dragging(drag) {
    drag.follow(point, @mat)
    @work = drag.work()
  }
}

// Moves the carried cloth this far from where it's shown, or as far as the mat allows.
pub fn Bench.slide(edit self, way: Cell) {
  claim identical(@settled_work(), old @settled_work())

  if edit @gesture is :dragging(drag) {
    drag.slide(way, @mat)
    @work = drag.work()
  }
}

// Ends the gesture, and keeps what it did. A tap on a piece turns it, unless `taps` is false.
pub fn Bench.release(edit self, taps: Bool = true) {
  // Letting go leaves carried cloth just where it's shown.
  spec is_tap = taps and (old @gesture) is :dragging(drag) and drag.is_tap
  claim if old @is_dragging() and not is_tap { @is_idle() and identical(@work, old @work) }

  if taps and @gesture is :dragging(drag) and drag.is_tap { @turn() }
  match replace(edit @gesture, :idle) {
    :idle => {}
    :tracing(stroke) => @finish_stroke(stroke)
    :dragging(drag) => @remember(drag.before)
  }
}

// Ends the gesture as if it had never begun.
pub fn Bench.cancel(edit self) {
  claim @is_idle() and identical(@work, old @settled_work())

  if @is_dragging() { @work = @settled_work() }
  @gesture = :idle
}

fn Bench.finish_stroke(edit self, stroke: Stroke) {
  proved require not @is_dragging()

  before = copy @work
  is_cut = @tool == :cut
  for line in stroke.lines() {
    if is_cut { @work.cut(line) } else { @work.mend(line) }
  }

  // Whoever has just freed a piece wants to move it next, unless they're still following the chalk.
  if is_cut
      and not @is_following_chalk(before)
      and smallest_new_piece(before, @work) is some(piece) {
    @tool = :move
    @choose(piece)
  }

  // A cut is the one step that doesn't sew a rug up again, so that its new piece can be moved.
  @remember(before, sews_up: not is_cut)

  // The stroke may have freed a smaller piece too, but it's the chalked one that's wanted.
  if @guide is some(guide) { @choose(guide.piece.cells) }
}

// Whether all that's been cut since `before` was chalked, and there's more chalk to cut.
fn Bench.is_following_chalk(self, before: Work) -> Bool {
  chalk = @chalk()
  @work.cuts.all(cut => before.cuts.has(cut) or chalk.has(cut)) and not @chalked_cuts().is_empty()
}

// Gives a quarter turn to all that's being carried, or else to the chosen piece where it lies.
pub fn Bench.turn(edit self) {
  claim if old @is_dragging() { identical(@settled_work(), old @settled_work()) }

  if edit @gesture is :dragging(drag) {
    drag.turn(@mat)
    @work = drag.work()
  } else if @can_turn() and @chosen is some(cell) {
    before = copy @work
    @mat.lay(edit @work, cell, @work.square_of(cell), @work.lay[cell].turn.next())
    @remember(before)
  }
}

// If the cloth has changed, this makes that a step for Undo, and rubs out any chalk that it ends.
fn Bench.remember(edit self, before: Work, sews_up: Bool = true) {
  proved require before.has_the_cloth_of(@puzzle.solution)

  if before == @work { return }
  @history.record(before)
  if sews_up { @is_unpicked = false }
  if @guide is some(guide)
      and (not guide.allows(before, @work) or guide.is_done(@work, @puzzle.sett)) {
    @guide = none
  }
}

// Gives up the gesture if there is one, and otherwise takes back a step.
pub fn Bench.undo(edit self) {
  if not @is_idle() {
    @cancel()
    return
  }

  cuts_before = @work.cuts.size
  var earlier = @work
  @history.undo(edit earlier)
  @go_to(earlier)

  // Whoever takes back a cut wants to try another.
  if @work.cuts.size < cuts_before { @tool = :cut }
}

pub fn Bench.redo(edit self) {
  @cancel()
  var later = @work
  @history.redo(edit later)
  @go_to(later)
}

// No claim can speak of the steps that extra/undo keeps, so each is checked as it comes back.
fn Bench.go_to(edit self, take step: Work) {
  proved require not @is_dragging()

  if not step.fits(@puzzle.solution) { panic("the history has a step from another remnant") }
  if step != @work {
    @is_unpicked = false
    @guide = none
  }

  @work = step
}

// Goes on from work that was done elsewhere. The history is forgotten, since a step back into it
// would wipe out that work.
pub fn Bench.take_up(edit self, work: Work) {
  proved require work.has_the_cloth_of(@puzzle.solution)
  claim @settled_work() == work

  if work != @settled_work() { self = Bench { ..Bench(@puzzle, saved: work), hint: @hint } }
}

// Lays the remnant out whole again. This can be undone too.
pub fn Bench.start_over(edit self) {
  claim @work.is_whole_at(@mat.home)

  @choose_tool(:cut)
  @chosen = none
  @remember(replace(edit @work, @puzzle.uncut(@mat.home)))
}

// Opens a finished rug to the tools again.
pub fn Bench.unpick(edit self) {
  claim @is_unpicked and @tool == :mend
  claim identical(@work, old @settled_work()) and identical(@history, old @history)

  @choose_tool(:mend)
  @is_unpicked = true
}

pub fn Bench.sew_up(edit self) {
  claim not @is_unpicked
  claim identical(@work, old @settled_work()) and identical(@history, old @history)

  @cancel()
  @is_unpicked = false
}
