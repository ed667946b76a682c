// Draws one piece of cloth. Its shapes are in the cloth's coordinates, and a transform lays it.
import ./chalk { Chalk, Ring }
import ./cloths { Cloth }
import ./grid { Area, Cell, Edge, Placement }
import ./paths
import ./tweed
import ./work { Work }

pub view Piece(cells: [Cell], work: Work, cloth: Cloth, is_chosen: Bool, chalked: [Edge]) {
  live border = paths.border(cells)
  live raw_edges = @border.filter(edge => not work.cuts.has(edge))
  live cut_edges = work.cuts.keys().filter(edge => cells.has(edge.first) or cells.has(edge.second))

  <Lying class="piece" class.chosen={is_chosen} cells={cells} work={work}>
    <tweed.Stroked cloth={cloth} class="fray" d={paths.lines(@raw_edges)}/>
    <tweed.Filled cloth={cloth} class="cloth" d={paths.squares(cells)}/>
    <path class="cuts" d={paths.lines(@cut_edges)}/>
    <path class="outline" d={paths.lines(@border)}/>
    <Chalk edges={chalked.filter(edge => cells.has(edge.first))}/>
  </Lying>
}

// Only the chalk on a piece that "From here" has picked, which may not be free yet.
pub view Picked(cells: [Cell], work: Work, cuts: [Edge]) {
  <Lying class="picked" cells={cells} work={work}>
    <Ring edges={paths.border(cells).filter(edge => not cuts.has(edge))} dotted={cells}/>
    <Chalk edges={cuts}/>
  </Lying>
}

// Only these of Hint's cuts on a piece.
pub view Hinted(cells: [Cell], work: Work, cuts: [Edge]) {
  <Lying class="hinted" cells={cells} work={work}><Chalk edges={cuts}/></Lying>
}

view Lying(cells: [Cell], work: Work, children: view(), ...g) {
  live placement = work.lay[cells[0]]

  // The piece slides by its middle cell and turns about it, so that it doesn't swing out on its
  // way.
  live middle = Area.around(cells).middle()
  live square = @placement.square_of(@middle)
  live across = @placement.turn.apply(Cell { x: 1, y: 0 })

  <g
    ...
    style.transform="translate({F64(@square.x) + 0.5}px, {F64(@square.y) + 0.5}px) matrix({@across.x}, {@across.y}, {-@across.y}, {@across.x}, 0, 0)"
  >
    <g transform="translate({-F64(@middle.x) - 0.5} {-F64(@middle.y) - 0.5})">children()</g>
  </g>
}
