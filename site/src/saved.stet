// Keeps the ledger in the browser.
import storage
import ./bench { Bench }
import ./book { Remnant }
import ./ledger { Ledger }
import ./puzzle { Puzzle }
import ./work { Work }

const ledger_key = "tweed-ledger"

// How many times the ledger has been changed by something other than this tab.
pub var outside_changes = 0

// An early version saved here. It's only read, and stands in until the visitor's next save.
live old_store = storage.slot(ledger_key, Ledger(), from_text: Ledger.read, area: :local)

// Every save goes here, since only this area outlasts a browser that's killed. After such a crash,
// Stet recovers the latest save a moment after the page opens, as an outside change.
live current_store = storage.slot(
  ledger_key,
  @old_store.value,
  from_text: Ledger.read,
  area: :unsent,
  on.outside_change: @outside_changes += 1,
)

pub live ledger = @current_store.value

// This is false until Stet has had the chance to recover from a crash. A save before that would
// replace what the crash took, for good.
pub var can_save = false

// Stet doesn't say when its recovery is over, or that none was needed. But it reads a file to
// recover, and a tab's files are read in turn. So this asks for a file that's never written, and
// waits for the answer, whatever that is and however long it takes.
task wait_for_recovery {
  _ = await Storage.get_file("only-read-to-wait")
  @can_save = true
}

// The page apologizes for damage until the player's next step saves what's left. If it's that save
// which finds the damage, the apology stays for one more step, or it would never be seen.
pub live owes_apology = @has_read_damage or @has_saved_over_new_damage

// Part of the save couldn't be read, or none of it could. The old store only counts while it's
// used.
live has_read_damage = @ledger.is_damaged
  or @current_store.is_unreadable
  or (@current_store.found is none and @old_store.is_unreadable)

var has_saved_over_new_damage = false

pub fn open(remnant: Remnant) -> Bench {
  puzzle = remnant.puzzle()
  var bench = Bench(puzzle, saved: @ledger.work_on(remnant.id, puzzle))

  // A newcomer's first cut is chalked for them.
  if @ledger.drafts.is_empty() and remnant.id == book.remnants[0].id { bench.show_hint(:all_cuts) }

  bench
}

pub fn catch_up(id: Str, edit bench: Bench) {
  if @ledger.work_on(id, bench.puzzle) is some(work) { bench.take_up(work) }
}

pub fn record(id: Str, puzzle: Puzzle, work: Work) {
  if not @can_save { panic("a save came before the recovery from a crash") }

  // The change is made to the newest save, which this tab may not have read yet.
  knows_of_damage = @ledger.is_damaged
  @has_saved_over_new_damage = @current_store.change(newest => {
    has_new_damage = newest.is_damaged and not knows_of_damage
    newest.record(id, puzzle, work)
    has_new_damage
  })
}
