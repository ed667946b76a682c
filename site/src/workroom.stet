// The screen on which one remnant is worked.
import widgets/shortcuts
import ./advice { advise }
import ./book { Remnant }
import ./brief { Brief }
import ./caption { caption }
import ./commands
import ./guide
import ./saved
import ./scene { Scene }
import ./table { Table }
import ./ticket { Ticket }
import ./toolbar { Toolbar }

// The children go above it. They're drawn here because only the page's outermost element hears keys
// when nothing has the focus.
pub view Workroom(remnant: Remnant, number: Int, next: Remnant?, on.browse, children: view()) {
  var bench = saved.open(remnant)
  var shows_seams = false
  var listener = shortcuts.Listener()

  live pieces = @bench.work.pieces().size
  live found = @bench.puzzle.inspect(@bench.work)
  live is_sewn = @found.is_perfect() and not @bench.is_dragging() and not @bench.is_unpicked
  live survey = @bench.survey()
  live can_guide = guide.can_guide(@found, @survey)
  live advice = advise(@bench, @found, @survey)

  // Until there are enough pieces for a rug, the price is that of one that meets the target.
  live price =
    @bench.puzzle.price(if @is_sewn { @pieces } else { max(@pieces, @bench.puzzle.target) })

  live settled = @bench.settled_work()

  task save {
    run while saved.can_save
    restart on @settled

    // Only looking at a remnant mustn't overwrite what another tab has done to it.
    if @bench.history.can_undo() or @bench.history.can_redo() {
      saved.record(remnant.id, @bench.puzzle, @settled)
    }
  }

  task follow_other_tabs {
    restart on saved.outside_changes

    saved.catch_up(remnant.id, edit @bench)
  }

  task hide_seams {
    restart on @is_sewn

    @shows_seams = false
  }

  // Each of these takes away the button that was pressed, so the table gets its focus.
  fn unpick() {
    @bench.unpick()
    Window.focus("table")
  }

  fn sew_up() {
    @bench.sew_up()
    Window.focus("table")
  }

  <div
    class="page"
    on.keydown={
      if @listener.press(event, commands.keyed) is some(command) {
        commands.run(edit @bench, command, @is_sewn)
      }
    }
  >
    children()
    <main>
      <Brief
        remnant={remnant}
        number={number}
        pieces={@pieces}
        target={@bench.puzzle.target}
        price={@price}
      />
      <div class="mat">
        <Table bench={edit @bench} is_locked={@is_sewn}>
          <Scene
            bench={@bench}
            cloth={remnant.cloth}
            found={@found}
            survey={@survey}
            is_sewn={@is_sewn}
            shows_seams={@shows_seams}
          />
        </Table>
        if @is_sewn {
          <Ticket
            puzzle={@bench.puzzle}
            pieces={@pieces}
            next={next}
            shows_seams={edit @shows_seams}
            on.unpick={unpick()}
            on.again={commands.run(edit @bench, :start_over, @is_sewn)}
            on.browse={on.browse()}
          />
        } else {
          <p class="caption" aria-live="polite">{caption(@bench)}</p>
        }
      </div>
      <div class="standing">
        <p class="advice tone-{@advice.tone.name}" role="status">{@advice.text}</p>
        if @bench.is_unpicked and @found.is_perfect() {
          <button class="primary small" on.click={sew_up()}>"Sew it up"</button>
        }
      </div>
      <Toolbar bench={edit @bench} is_sewn={@is_sewn} can_guide={@can_guide}/>
    </main>
  </div>
}
