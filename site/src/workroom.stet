// The screen on which one remnant is worked.
import ./advice { advise, caption }
import ./ticket { Ticket }
import ./book { Remnant }
import ./saved
import ./table { Table }
import ./toolbar { Toolbar }

pub view Workroom(remnant: Remnant, number: Int, next: Remnant?, on.browse) {
  var bench = saved.open(remnant)
  var shows_seams = false

  live pieces = @bench.work.pieces().size
  live found = @bench.puzzle.inspect(@bench.work)
  live is_sewn = @found.is_perfect() and not @bench.is_carrying()
  live advice = advise(@bench, @found)

  // Until there are enough pieces for a rug, the price is that of one that meets the target.
  live price =
    @bench.puzzle.price(if @is_sewn { @pieces } else { max(@pieces, @bench.puzzle.target) })

  live settled = @bench.settled_work()

  task save {
    restart on @settled

    // Only looking at a remnant mustn't overwrite what another tab has done to it.
    if @bench.history.can_undo() or @bench.history.can_redo() {
      saved.record(remnant.id, @bench.puzzle, @settled)
    }
  }

  task hide_seams {
    restart on @is_sewn

    @shows_seams = false
  }

  <main>
    <header>
      <hgroup>
        <h2>{remnant.title} <small>"No. {number} · {remnant.cloth.label}"</small></h2>
        <p>{remnant.note}</p>
      </hgroup>
      <dl>
        <div><dt>"Pieces"</dt><dd id="pieces">{@pieces}</dd></div>
        <div><dt>"Target"</dt><dd id="target">{@bench.puzzle.target}</dd></div>
        <div>
          <dt>"Price"</dt>
          <dd id="price">"£{@price}"</dd>
        </div>
      </dl>
    </header>
    <div class="mat">
      <Table
        bench={edit @bench}
        cloth={remnant.cloth}
        found={@found}
        is_sewn={@is_sewn}
        shows_seams={@shows_seams}
      />
      if not @is_sewn {
        <p class="caption" aria-live="polite">{caption(@bench)}</p>
      }
      if @is_sewn {
        <Ticket
          puzzle={@bench.puzzle}
          pieces={@pieces}
          next={next}
          shows_seams={edit @shows_seams}
          on.again={@bench.start_over()}
          on.browse={on.browse()}
        />
      }
    </div>
    <p class="advice tone-{@advice.tone.name}" role="status">{@advice.text}</p>
    <Toolbar bench={edit @bench} is_sewn={@is_sewn}/>
  </main>
}
