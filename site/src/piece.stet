// Draws one piece of cloth. Its shapes are in the cloth's coordinates, and a transform lays it.
import ./chalk { Chalk }
import ./cloths { Cloth }
import ./grid { Area, Cell, Edge, Placement }
import ./paths
import ./work { Work }

pub view Piece(cells: [Cell], work: Work, cloth: Cloth, is_chosen: Bool, chalked: [Edge]) {
  live placement = work.lay[cells[0]]
  live border = paths.border(cells)
  live raw_edges = @border.filter(edge => not work.cuts.has(edge))
  live cut_edges = work.cuts.keys().filter(edge => cells.has(edge.first) or cells.has(edge.second))

  // The piece slides by its middle cell and turns about it, so that it doesn't swing out on its
  // way.
  live middle = Area.around(cells).middle()
  live square = @placement.square_of(@middle)
  live across = @placement.turn.apply(Cell { x: 1, y: 0 })

  <g
    class="piece"
    class.chosen={is_chosen}
    style.transform="translate({F64(@square.x) + 0.5}px, {F64(@square.y) + 0.5}px) matrix({@across.x}, {@across.y}, {-@across.y}, {@across.x}, 0, 0)"
  >
    <g transform="translate({-F64(@middle.x) - 0.5} {-F64(@middle.y) - 0.5})">
      <path class="fray" d={paths.lines(@raw_edges)} stroke="url(#tweed-{Int(cloth)})"/>
      <path class="cloth" d={paths.squares(cells)} fill="url(#tweed-{Int(cloth)})"/>
      <path class="cuts" d={paths.lines(@cut_edges)}/>
      <path class="outline" d={paths.lines(@border)}/>
      <Chalk edges={chalked.filter(edge => cells.has(edge.first))}/>
    </g>
  </g>
}
