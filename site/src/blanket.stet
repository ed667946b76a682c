// Draws a finished rug, with its fringe, from 0, 0.
import ./cloths { Cloth }
import ./grid { Area, Placement }
import ./sett { Yarn, threads_per_cell }
import ./tweed { Yardage }

// Any one piece's placement gives the pattern of the whole rug, as unbroken.stet proves.
pub view Blanket(cloth: Cloth, side: Int, placement: Placement) {
  <g class="fringe">
    for thread, yarn in yarns_across(cloth, side, placement) key thread {
      if thread % 2 == 1 { <path d={tassels(thread, side)} stroke={yarn.color}/> }
    }
  </g>
  <g class="rug">
    <Yardage squares={Area.of_size(side, side).cells()} cloth={cloth} placement={placement}/>
  </g>
}

fn yarns_across(cloth: Cloth, side: Int, placement: Placement) -> List<Yarn> {
  sett = cloth.sett()
  Area.of_size(side, 1)
    .cells()
    .flat_map(square => sett.look(placement.cell_at(square), placement.turn).upright_threads)
}

// The two ends of a thread. They sway by its number, so that the fringe looks combed by hand.
fn tassels(thread: Int, side: Int) -> Text {
  x = F64(thread) / F64(threads_per_cell)
  sway = 0.07 * (F64(thread) * 0.45).sin() + 0.03 * (F64(thread) * 2.3).sin()
  length = 0.55 + 0.06 * (F64(thread) * 1.7).sin()
  "M{x} 0q0 {-length / 2.0} {sway} {-length}M{x} {side}q0 {length / 2.0} {-sway} {length}"
}
