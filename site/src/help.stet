// The rules, with a picture of each kind of seam.
import icons { Icon }
import widgets/dialog
import widgets/shortcuts
import ./cloths { Cloth }
import ./commands
import ./grid { Area, Cell, Placement }
import ./sett { Match }
import ./tweed { Yardage }

const cloth = Cloth.harbor

pub view Help(on.close) {
  <dialog.Dialog class="help" aria-label="How to play" on.close={on.close()}>
    <header>
      <h2>"How to play"</h2>
      <button class="ghost icon" aria-label="Close" on.click={on.close()}>
        <Icon name={icons.x}/>
      </button>
    </header>
    <p>
      "Handwoven tweed is too precious to waste. Cut the remnant along its threads, then slide and "
      "turn the pieces until they fill the chalk square. Every bit of sound cloth has to be used, "
      "and it all stays face up."
    </p>
    <div class="samples">
      <Sample right={Placement {}}/>
      <Sample right={Placement { shift: Cell { x: 0, y: 1 } }}/>
      <Sample right={Placement { turn: :quarter }}/>
    </div>
    <p>
      "Fewer pieces fetch a better price, and every target comes from a real solution. You can cut a piece "
      "wherever it lies, so try laying the whole remnant over the square to see what hangs off. "
      "Mending and hints cost nothing, and a finished rug can be unpicked."
    </p>
    <p>
      "Cloth that lies in the square sets the pattern, even if its piece hangs over the edge. While "
      "it all shares one pattern, each bare square faintly shows the checks and the weave that it "
      "needs. The advice under the mat tells you if it doesn’t, or if it’s a dead end, which no "
      "cutting of the rest could finish. Then you have to shift the cloth, and may have to turn it."
    </p>
    <p>
      "To shift it all at once, choose Move and drag a bare square inside the chalk square. Every "
      "piece that’s even partly in the square comes along, and the others stay where they are. "
      "Press R or Turn while you drag, and they turn together, if the mat has room."
    </p>
    <p>
      "If you’re stuck, press "
      <strong>"From here"</strong>
      " or F. It finds a way to finish that leaves "
      "what’s in the square where it lies, and promises a count and a price, though they may not be "
      "the best. It chalks one piece at a time: cut along any dashes, turn the dotted piece if it "
      "says to, lay it in its outline, and press again. Any other change rubs the chalk out. It’s "
      "free, and works while the square is partly filled with one pattern, nothing overlaps, and "
      "it isn’t a dead end."
    </p>
    <details>
      <summary>"Keyboard"</summary>
      <p>"On the table, the arrow keys move a cursor, and Space takes hold or lets go."</p>
      <shortcuts.Sheet commands={commands.keyed}/>
    </details>
  </dialog.Dialog>
}

// Two pieces that meet down the middle. The caption is the game's own verdict on them.
view Sample(right: Placement) {
  live words = explain(cloth.sett().judge(Placement {}, right))

  <figure>
    <svg viewBox="0 0 4 3" aria-hidden="true">
      <Yardage squares={Area.of_size(2, 3).cells()} placement={Placement {}} cloth={cloth}/>
      <Yardage
        squares={Area { first: Cell { x: 2, y: 0 }, last: Cell { x: 3, y: 2 } }.cells()}
        placement={right}
        cloth={cloth}
      />
      <path class="seam" d="M2 0v3"/>
    </svg>
    <figcaption><strong>{@words.0}</strong>" {@words.1}"</figcaption>
  </figure>
}

table explain(verdict: Match) -> (Str, Str) {
  :perfect      => ("A good seam.", "The colors and the weave both carry on.")
  :colors_break => ("The checks break.", "The stripes don’t line up.")
  :weave_breaks => ("The weave breaks.", "A quarter turn makes it lean the other way.")
}
