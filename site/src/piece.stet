// Draws one piece of cloth. Its shapes are in the cloth's coordinates, and a transform lays it.
import ./cloths { Cloth }
import ./grid { Cell, Placement }
import ./paths
import ./work { Work }

pub view Piece(cells: [Cell], work: Work, cloth: Cloth) {
  live placement = work.lay.get(cells[0]) else Placement {}
  live border = paths.border(cells)
  live raw_edges = @border.filter(edge => not work.cuts.has(edge))
  live cut_edges = work.cuts.keys().filter(edge => cells.has(edge.first) or cells.has(edge.second))

  <g class="piece" transform={laid(@placement)}>
    <path class="fray" d={paths.lines(@raw_edges)} stroke="url(#tweed-{Int(cloth)})"/>
    <path class="cloth" d={paths.squares(cells)} fill="url(#tweed-{Int(cloth)})"/>
    <path class="cuts" d={paths.lines(@cut_edges)}/>
  </g>
}

// A placement turns the cloth about the middle of its first cell.
pub fn laid(placement: Placement) -> Text {
  "translate({placement.shift.x} {placement.shift.y}) rotate({90 * Int(placement.turn)} 0.5 0.5)"
}
