// The screen on which one remnant is worked.
import ./bench { Bench }
import ./book { Remnant }
import ./table { Table }
import ./toolbar { Toolbar }

pub view Workroom(remnant: Remnant, number: Int) {
  var bench = Bench(remnant.puzzle())

  live pieces = @bench.work.pieces().size

  <main>
    <header>
      <hgroup>
        <h2>{remnant.title} <small>"No. {number} · {remnant.cloth.label}"</small></h2>
        <p>{remnant.note}</p>
      </hgroup>
      <dl>
        <div><dt>"Pieces"</dt><dd id="pieces">{@pieces}</dd></div>
        <div><dt>"Target"</dt><dd id="target">{@bench.puzzle.target}</dd></div>
        <div>
          <dt>"Price"</dt>
          <dd id="price">"£{@bench.puzzle.price(max(@pieces, @bench.puzzle.target))}"</dd>
        </div>
      </dl>
    </header>
    <div class="mat"><Table bench={edit @bench} cloth={remnant.cloth}/></div>
    <Toolbar bench={edit @bench}/>
  </main>
}
