// Weaves a cloth, thread by thread, as an SVG pattern that shapes can be filled with.
import ./cloths { Cloth }
import ./grid { Cell, Placement }
import ./paths
import ./sett { Yarn, threads_per_cell }

// A path that's filled with the cloth, and one that's stroked with it. These are views because Stet
// won't let a `url()` be passed as text.
pub view Filled(cloth: Cloth, ...path) {<path ... fill="url(#tweed-{Int(cloth)})"/>}

pub view Stroked(cloth: Cloth, ...path) {<path ... stroke="url(#tweed-{Int(cloth)})"/>}

// Has the pattern of every cloth. A page has to draw this once, or no cloth shows.
pub view Looms() {
  <svg class="looms" aria-hidden="true">
    <defs>
      for cloth in Cloth.all { <Weave cloth={cloth}/> }
    </defs>
  </svg>
}

// This is a two-and-two twill: each warp thread goes over two and under two, one step higher than
// its neighbor on the left. The floats are centered on the cells' diagonals, so that the drawing
// looks the same after a half turn, as the rules say that it does.
view Weave(cloth: Cloth) {
  live yarns: List<Yarn> = cloth.sett().stripes.flat_map(stripe => stripe)
  live size = @yarns.size
  live cells = @size / threads_per_cell

  <pattern
    id="tweed-{Int(cloth)}"
    patternUnits="userSpaceOnUse"
    width={@cells}
    height={@cells}
    viewBox="0 0 {@size} {@size}"
  >
    for row, yarn in @yarns key row {
      <rect class="weft" y={row} width={@size} height="1" fill={yarn.color}/>
    }
    <rect class="weft-shade" width={@size} height={@size}/>
    <path class="weft-gaps" d={List.filled_by(@size + 1, row => "M0 {row}h{@size}").join("")}/>
    for column, yarn in @yarns key column {
      <path
        class="warp"
        d="M{F64(column) + 0.5} {-F64(column) - 1.1}V{@size + 2}"
        stroke={yarn.color}
      />
    }
  </pattern>
}

// Covers some squares of the table with uncut cloth that lies as given.
pub view Yardage(squares: [Cell], cloth: Cloth, placement: Placement) {
  <Filled
    cloth={cloth}
    d={paths.squares(squares.map(square => placement.cell_at(square)))}
    transform="translate({placement.shift.x} {placement.shift.y}) rotate({90 * Int(placement.turn)} 0.5 0.5)"
  />
}
