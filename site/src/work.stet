// The cloth on the table: where each cell lies, and where it has been cut.
import ./grid { Area, Cell, Edge, Placement }

// Each sound cell is a key of `lay`, so it lies in just one place. The cuts are in the cloth's own
// coordinates, and travel with it.
pub type Work { pub readonly lay: Map<Cell, Placement>, pub readonly cuts: Set<Edge> }
  // The cloth is never torn: cells lie apart only where there's a cut between them.
  claim every a, placement_of_a in @lay {
    every b, placement_of_b in @lay {
      if is_uncut(@cuts, a, b) { placement_of_a == placement_of_b }
    }
  }

  // A cut has only one spelling.
  claim every cut in @cuts { Edge.between(cut.first, cut.second) == cut }

fn is_uncut(cuts: Set<Edge>, a: Cell, b: Cell) -> Bool {
  a.touches(b) and not cuts.has(Edge.between(a, b))
}

pub spec fn lie_apart(lay: Map<Cell, Placement>, edge: Edge) -> Bool {
  lay.has(edge.first) and lay.has(edge.second) and lay[edge.first] != lay[edge.second]
}

// Lays cells out as given, with these cuts and any others that it takes to part them.
pub fn Work.new(take lay: Map<Cell, Placement>, take cuts: Set<Edge> = Set<Edge>()) -> Work {
  proved require every cut in cuts { Edge.between(cut.first, cut.second) == cut }
  claim identical(result.lay, old lay)
  claim every edge in old cuts { result.cuts.has(edge) }
  claim every edge in result.cuts { (old cuts).has(edge) or lie_apart(result.lay, edge) }

  for cell, placement in lay {
    invariant every edge in old cuts { cuts.has(edge) }
    invariant every edge in cuts { (old cuts).has(edge) or lie_apart(lay, edge) }
    invariant every a, placement_of_a in lay {
      every b, placement_of_b in lay {
        _rest.has(a) or not is_uncut(cuts, a, b) or placement_of_a == placement_of_b
      }
    }

    cuts.extend(
      cell.neighbors()
        .filter(other => lay.has(other) and lay[other] != placement)
        .map(other => Edge.between(cell, other))
    )
  }

  Work { lay, cuts }
}

pub spec fn Work.has_the_cloth_of(self, other: Work) -> Bool {
  every cell: Cell { @lay.has(cell) == other.lay.has(cell) }
}

// The same question, for code to ask.
pub fn Work.fits(self, other: Work) -> Bool {
  claim result == @has_the_cloth_of(other)

  @lay.all((cell, _) => other.lay.has(cell)) and other.lay.all((cell, _) => @lay.has(cell))
}

// Whether all of the cloth lies in this one way, with no cut in it.
pub spec fn Work.is_whole_at(self, placement: Placement) -> Bool {
  (every _, other in @lay { other == placement }) and every edge: Edge { not @cuts.has(edge) }
}

pub fn Work.square_of(self, cell: Cell) -> Cell { @lay[cell].square_of(cell) }

// A cell of the cloth, and where it lies.
pub data Patch { cell: Cell, placement: Placement, square: Cell }

pub fn Work.patches(self) -> List<Patch> {
  claim result.map(patch => patch.cell) == @lay.keys()
  claim every patch in result {
    @lay.get(patch.cell) == patch.placement
      and patch.square == patch.placement.square_of(patch.cell)
      and patch.placement.puts(patch.cell, patch.square)
  }

  @lay.map((cell, placement) => Patch { cell, placement, square: placement.square_of(cell) })
}

// Whether two cells are side by side in the cloth, with no cut between them.
pub fn Work.joins(self, a: Cell, b: Cell) -> Bool {
  @lay.has(a) and @lay.has(b) and is_uncut(@cuts, a, b)
}

// Each of these cells but the first is joined to one that comes before it.
pub spec fn Work.holds_together(self, cells: [Cell]) -> Bool {
  every later in 1..cells.size {
    any earlier in 0..later { @joins(cells[earlier], cells[later]) }
  }
}

// No other cell is joined to any of these.
pub spec fn Work.comes_away(self, cells: [Cell]) -> Bool {
  every cell in cells {
    every other: Cell {
      if @joins(cell, other) { cells.has(other) }
    }
  }
}

// The piece that a cell belongs to.
pub fn Work.piece_with(self, start: Cell) -> List<Cell> {
  require @lay.has(start)
  claim result.size > 0 and result[0] == start
  claim every cell in result { @lay.has(cell) }
  claim @holds_together(result) and @comes_away(result)

  var piece: List<Cell> = [start], visited = 0
  while visited < piece.size {
    invariant every cell in piece[..visited] {
      every other: Cell {
        if @joins(cell, other) { piece.has(other) }
      }
    }

    cell = piece[visited]
    for other in cell.neighbors() {
      if @joins(cell, other) and not piece.has(other) { piece.push(other) }
    }

    visited += 1
  }

  piece
}

// The pieces that the cuts have made.
pub fn Work.pieces(self) -> List<List<Cell>> {
  // Every sound cell is in exactly one of them.
  claim every cell: Cell {
    result.count(piece => piece.has(cell)) == if @lay.has(cell) { 1 } else { 0 }
  }

  claim every piece in result {
    piece.size > 0 and @holds_together(piece) and @comes_away(piece)
  }

  var pieces = List<List<Cell>>()
  for start, _ in @lay {
    invariant every piece in pieces {
      piece.size > 0 and @holds_together(piece) and @comes_away(piece)
    }

    invariant every cell: Cell {
      pieces.count(piece => piece.has(cell)) <= if @lay.has(cell) { 1 } else { 0 }
    }

    invariant every cell, _ in @lay {
      _rest.has(cell) or pieces.count(piece => piece.has(cell)) == 1
    }

    if pieces.any(piece => piece.has(start)) { continue }
    found = @piece_with(start)
    prove every piece in pieces {
      every cell in found { not piece.has(cell) }
    } by {
      stays_outside(self, found, found.size, piece)
    }

    pieces.push(found)
  }

  pieces
}

// Cloth that holds together, and starts outside a piece, never gets into it.
pub proof fn stays_outside(work: Work, cells: [Cell], count: Int, piece: [Cell]) {
  require 1 <= count <= cells.size and work.holds_together(cells)
  require work.comes_away(piece) and not piece.has(cells[0])
  claim every at in 0..count { not piece.has(cells[at]) }

  if count > 1 { stays_outside(work, cells, count - 1, piece) }
}

// Lays the piece that has this cell in another way.
pub fn Work.move(edit self, held: Cell, placement: Placement) {
  require @lay.has(held)
  claim @has_the_cloth_of(old self) and identical(@cuts, old @cuts)
  claim every cell, before in old @lay {
    @lay.get(cell) == if (old self).piece_with(held).has(cell) { placement } else { before }
  }

  piece = @piece_with(held)
  for at, cell in piece {
    invariant every other: Cell {
      @lay.get(other)
        == if piece[..at].has(other) { some(placement) } else { (old @lay).get(other) }
    }

    @lay[cell] = placement
  }
}

// Whether this cell is in a piece that has any of its cells in an area of the table.
pub spec fn Work.reaches_into(self, cell: Cell, area: Area) -> Bool {
  any piece in @pieces() {
    piece.has(cell) and any other in piece { area.has(@square_of(other)) }
  }
}

// All of the cells of each piece that has any in this area of the table.
pub fn Work.reaching_into(self, area: Area) -> List<Cell> {
  claim @comes_away(result)
  claim every cell: Cell { result.has(cell) == @reaches_into(cell, area) }

  @pieces().filter(piece => piece.any(cell => area.has(@square_of(cell)))).flat_map(piece => piece)
}

// Whether these cells have all been moved alike, and nothing else has been moved, cut or mended.
pub spec fn Work.is_shifted(self, before: Work, cells: [Cell], motion: Placement) -> Bool {
  @has_the_cloth_of(before) and identical(@cuts, before.cuts) and every cell, was in before.lay {
    if cells.has(cell) { @lay[cell].follows(was, motion) } else { @lay[cell] == was }
  }
}

// Turns and slides some whole pieces as one.
pub fn Work.shift(edit self, cells: [Cell], motion: Placement) {
  proved require @comes_away(cells)
  claim @is_shifted(old self, cells, motion)

  @lay = Map.of_pairs(
    @lay.map(
      (cell, placement) => (
        cell,
        if cells.has(cell) { placement.moved_by(motion) } else { placement },
      )
    )
  )
}

// Whether these two cells lie as they were woven, one on each side of a line of the table.
spec fn Work.lies_across(self, a: Cell, b: Cell, line: Edge) -> Bool {
  placement = @lay.get(a) else return false
  @lay.get(b) == placement
    and ((placement.puts(a, line.first) and placement.puts(b, line.second))
      or (placement.puts(b, line.first) and placement.puts(a, line.second)))
}

// The edges of the cloth that lie under a line of the table, through all of its layers. An edge
// counts only if the cells on its two sides still lie as they were woven.
pub fn Work.edges_under(self, line: Edge) -> List<Edge> {
  claim every edge in result {
    @lies_across(edge.first, edge.second, line) and Edge.between(edge.first, edge.second) == edge
  }

  claim every a: Cell {
    every b: Cell {
      if a.touches(b) and @lies_across(a, b, line) { result.has(Edge.between(a, b)) }
    }
  }

  var edges = List<Edge>()
  for cell, placement in @lay {
    invariant every a: Cell {
      every b: Cell {
        if @lies_across(a, b, line) and @lay[a].puts(a, line.first) and not _rest.has(a) {
          edges.has(Edge.between(a, b))
        }
      }
    }

    if placement.square_of(cell) != line.first { continue }
    other = placement.cell_at(line.second)
    if @lay.get(other) == placement { edges.push(Edge.between(cell, other)) }
  }

  edges
}

pub fn Work.cut(edit self, line: Edge) {
  claim identical(@lay, old @lay)

  // It parts the cloth under the line, in every layer, and nowhere else.
  claim every a: Cell {
    every b: Cell {
      @joins(a, b) == ((old self).joins(a, b) and not @lies_across(a, b, line))
    }
  }

  @cuts.extend(@edges_under(line))
}

// Closes a cut, if its two sides are lying together again.
pub fn Work.mend(edit self, line: Edge) {
  claim identical(@lay, old @lay)

  // It joins the cloth under the line, in every layer, and nowhere else.
  claim every a: Cell {
    every b: Cell {
      @joins(a, b) == ((old self).joins(a, b) or (a.touches(b) and @lies_across(a, b, line)))
    }
  }

  edges = @edges_under(line)
  for at, edge in edges {
    invariant every cut: Edge {
      @cuts.has(cut) == ((old @cuts).has(cut) and not edges[..at].has(cut))
    }

    @cuts.swap_remove(edge)
  }
}
