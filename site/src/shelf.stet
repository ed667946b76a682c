// All of the remnants, and the rugs that have been made from them.
import icons { Icon }
import widgets/dialog
import ./blanket { Blanket }
import ./book { Remnant }
import ./grid { Area }
import ./paths
import ./puzzle { Puzzle }
import ./saved
import ./tweed
import ./viewport { Viewport }
import ./work { Work }

data Entry { remnant: Remnant, puzzle: Puzzle, rug: Work? }

fn Entry.pieces(self) -> Int? { @rug.map(rug => rug.pieces().size) }
fn Entry.earned(self) -> Int { @pieces().map(pieces => @puzzle.price(pieces)) else 0 }

pub view Shelf(current: Str, on.close) {
  live entries = book.remnants.map(remnant => {
    puzzle = remnant.puzzle()
    Entry { remnant, rug: saved.ledger.best_rug(remnant.id, puzzle), puzzle }
  })

  live made = @entries.count(entry => entry.rug is not none)
  live earned = @entries.sum(entry => entry.earned())
  live on_offer = @entries.sum(entry => entry.puzzle.price(entry.puzzle.target))

  <dialog.Dialog class="shelf" aria-label="The remnant shelf" on.close={on.close()}>
    <header>
      <hgroup>
        <h2>"The remnant shelf"</h2>
        <p id="takings">
          "{@made} of {@entries.size} rugs made · £{@earned.with_commas()} earned of £{@on_offer.with_commas()}"
        </p>
      </hgroup>
      <button class="ghost icon" aria-label="Close" on.click={on.close()}>
        <Icon name={icons.x}/>
      </button>
    </header>
    <ol>
      for place, entry in @entries key entry.remnant.id {
        <li>
          <a
            href="?remnant={entry.remnant.id}"
            aria-current={if entry.remnant.id == current { "page" }}
            on.click={on.close()}
          >
            <Swatch entry={entry}/>
            <strong>"{place + 1}. {entry.remnant.title}"</strong>
            <small>{standing(entry)}</small>
            if entry.pieces() is some(pieces) {
              <span class="tag" class.best={pieces <= entry.puzzle.target}>
                "£{entry.earned()}"
              </span>
            }
          </a>
        </li>
      }
    </ol>
  </dialog.Dialog>
}

fn standing(entry: Entry) -> Text {
  target = entry.puzzle.target
  pieces = entry.pieces() else return "Target: {target} pieces"
  if pieces > target { "Made in {pieces}, target {target}" } else { "Made in {pieces} pieces" }
}

// The rug if there is one, and otherwise the remnant.
view Swatch(entry: Entry) {
  live side = entry.puzzle.side
  live area = if entry.rug is none {
    Area.around(entry.puzzle.cells())
  } else {
    Area.of_size(@side, @side).grown(1)
  }

  <svg viewBox={Viewport { area: @area }.view_box()} aria-hidden="true">
    if entry.rug is some(rug) {
      <Blanket cloth={entry.remnant.cloth} side={@side} placement={rug.lay.value_at(0)}/>
    } else {
      <tweed.Filled cloth={entry.remnant.cloth} d={paths.squares(entry.puzzle.cells())}/>
    }
  </svg>
}
