// Keeps the ledger in the browser.
import storage
import ./bench { Bench }
import ./book { Remnant }
import ./ledger { Ledger }
import ./puzzle { Puzzle }
import ./work { Work }

// How many times the ledger has been changed by something other than this tab.
pub var outside_changes = 0

// Some visitors have a ledger in `:local`. It's only read, and stands in until their next save.
live local = storage.slot("tweed-ledger", Ledger(), from_text: Ledger.read)

// Only this area outlasts a browser that's killed. What that took comes back as an outside change.
live slot = storage.slot(
  "tweed-ledger",
  @local.value,
  from_text: Ledger.read,
  area: :unsent,
  on.outside_change: @outside_changes += 1,
)

// Nothing is saved until that recovery is over, since the save would take its place for good.
pub var can_save = false

// Nothing says that there was no crash to recover from. But the recovery is read as a file, and a
// tab's files are read in turn, so it's over once a later read has ended, in whatever way.
task wait_for_recovery {
  _ = await Storage.get_file("tweed-ledger")
  @can_save = true
}

pub live ledger = @slot.value

// A save reads the ledger again, so it may be the first to meet the damage that it clears away.
var has_saved_over_damage = false

// Whether the player should be told that some saved work couldn't be read.
pub live is_damaged = @ledger.is_damaged
  or @slot.is_unreadable
  or (@slot.found is none and @local.is_unreadable)
  or @has_saved_over_damage

pub fn open(remnant: Remnant) -> Bench {
  puzzle = remnant.puzzle()
  var bench = Bench(puzzle, saved: @ledger.work_on(remnant.id, puzzle))

  // A newcomer's first cut is chalked for them.
  if @ledger.drafts.is_empty() and remnant.id == book.remnants[0].id { bench.show_hint(:all_cuts) }

  bench
}

pub fn catch_up(id: Str, edit bench: Bench) {
  if @ledger.work_on(id, bench.puzzle) is some(work) { bench.take_up(work) }
}

pub fn record(id: Str, puzzle: Puzzle, work: Work) {
  if not @can_save { panic("a save came before the recovery from a crash") }
  was_known = @ledger.is_damaged
  was_damaged = @slot.change(it => {
    found = it.is_damaged
    it.record(id, puzzle, work)
    found
  })

  @has_saved_over_damage = was_damaged and not was_known
}
