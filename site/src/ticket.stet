// The price tag that's tied to a finished rug.
import icons { Icon }
import ./book { Remnant }
import ./puzzle { Puzzle }

pub view Ticket(
  puzzle: Puzzle,
  pieces: Int,
  next: Remnant?,
  edit shows_seams: Bool,
  on.unpick,
  on.again,
  on.browse,
) {
  <div class="clear-of-rug">
    <section class="ticket light" aria-label="Price tag">
      <h3>"Handwoven lap rug"</h3>
      <p class="price">"£{puzzle.price(pieces)}"</p>
      <p class="verdict">{verdict(puzzle, pieces)}</p>
      <div class="seams">
        <label>
          <input type="checkbox" role="switch" checked={edit @shows_seams}/>"Show the seams"
        </label>
        <button on.click={on.unpick()}>"Unpick"</button>
      </div>
      <footer>
        <button class.primary={pieces > puzzle.target} on.click={on.again()}>"Cut it again"</button>
        if next is some(remnant) {
          <a class="button" class.primary={pieces <= puzzle.target} href="?remnant={remnant.id}">
            "Next remnant"<Icon name={icons.arrow_right}/>
          </a>
        } else {
          <button class.primary={pieces <= puzzle.target} on.click={on.browse()}>
            "See your rugs"
          </button>
        }
      </footer>
    </section>
  </div>
}

fn verdict(puzzle: Puzzle, pieces: Int) -> Text {
  if pieces < puzzle.target {
    return "Only {pieces} pieces. You’ve beaten the mill’s own cutter."
  }

  if pieces == puzzle.target { return "Made in {pieces} pieces, right on target." }
  "Made in {pieces} pieces. In {puzzle.target} it would fetch £{puzzle.price(puzzle.target)}."
}
