import ./book
import ./helpers { with_top_row_cut_off }

fn darn() -> Puzzle { book.remnants[0].puzzle() }

fn best_count(ledger: Ledger) -> Int? {
  ledger.best_rug("darn", darn()).map(rug => rug.pieces().size)
}

test "every solution comes back from its saved text" {
  for remnant in book.remnants {
    puzzle = remnant.puzzle()
    expect json.decode<Draft>(json.encode(Draft.of(puzzle.solution))).restore(puzzle)
      == puzzle.solution
  }
}

test "only a better rug replaces the best, and unfinished work never does" {
  var ledger = Ledger()
  ledger.record("darn", darn(), darn().uncut(Placement {}))
  expect best_count(ledger) is none
  ledger.record("darn", darn(), with_top_row_cut_off(darn()))
  expect best_count(ledger) == 3
  ledger.record("darn", darn(), darn().solution)
  expect best_count(ledger) == 2
  ledger.record("darn", darn(), with_top_row_cut_off(darn()))
  ledger.record("darn", darn(), darn().uncut(Placement {}))
  expect best_count(ledger) == 2
}

test "a draft of other cloth, or one that's off the mat, isn't believed" {
  expect Draft.of(book.remnants[2].puzzle().solution).restore(darn()) is none
  for x in [5, Int.max_value(), Int.min_value()] {
    expect Draft.of(darn().uncut(Placement { shift: Cell { x, y: 0 } })).restore(darn()) is none
  }
}

test "rubbing the cuts out of a saved rug doesn't make it one piece" {
  forged = Draft { ..Draft.of(darn().solution), cuts: [] }
  expect best_count(Ledger { rugs: Map.of(["darn"], id => (Text(id), forged)) }) == 2
}

test "made-up cuts never get as far as the table" (cuts: List<Edge>) {
  work = Draft { ..Draft.of(darn().solution), cuts }.restore(darn())
    else panic("the work was thrown away")
  expect work.cuts.all(
    edge => edge.first.touches(edge.second)
      and work.lay.has(edge.first)
      and work.lay.has(edge.second)
  )
}

// The first three remnants have each been made into a rug, and then started over.
fn three_rugs() -> Ledger {
  var ledger = Ledger()
  for remnant in book.remnants[..3] {
    puzzle = remnant.puzzle()
    ledger.record(remnant.id, puzzle, puzzle.solution)
    ledger.record(remnant.id, puzzle, puzzle.uncut(Mat.for_puzzle(puzzle).home))
  }

  ledger
}

// The three drafts and then the three rugs, as the game would open them.
fn opened(ledger: Ledger) -> List<Work?> {
  remnants = book.remnants[..3]
  remnants.map(remnant => ledger.work_on(remnant.id, remnant.puzzle()))
    + remnants.map(remnant => ledger.best_rug(remnant.id, remnant.puzzle()))
}

type Which = Int where 0 <= it <= 5

table Scrap | text: Str {
  nothing   | ""
  open      | "\{"
  close     | "}"
  bracket   | "]"
  quote     | "\""
  backslash | "\\"
  digit     | "7"
  accent    | "é"
}

type Damage =
  | replace(json.Sample)
  | overwrite(at: u16, size: u8, scrap: Scrap)
  | lose_the_start(u16, Scrap)
  | lose_the_end(u16, Scrap)

fn Damage.done_to(self, entry: Str) -> Text {
  match self {
    :replace(sample) => sample.tree().json()
    :overwrite(at, size, scrap) => {
      start = Int(at) % entry.size
      "{entry[..start]}{scrap.text}{entry[min(start + size, entry.size)..]}"
    }
    :lose_the_start(size, scrap) => "{scrap.text}{entry[Int(size) % entry.size..]}"
    :lose_the_end(size, scrap) => "{entry[..entry.size - Int(size) % entry.size]}{scrap.text}"
  }
}

fn expect_to_cost_only_itself(which: Which, damage: fn(Str) -> Text) {
  sound = three_rugs()
  entry = json.encode((sound.drafts.values() + sound.rugs.values())[which])
  ledger = Ledger.read(json.encode(sound).replace(entry, damage(entry)))
    else panic("the whole save was thrown away")
  found = opened(ledger)
  for at, work in opened(sound) { expect at == which or found[at] == work }
  expect found[which] is not none or ledger.is_damaged
  expect ledger.last_worked == "about"

  // What's left is saved again as a sound ledger.
  again = Ledger.read(json.encode(ledger)) else panic("the next save can't be read")
  expect opened(again) == found and not again.is_damaged
}

test "whatever befalls one entry, the others open, and a loss is noticed" (
  which: Which,
  damage: Damage,
) {
  expect_to_cost_only_itself(which, entry => damage.done_to(entry))
}

test "a well-formed draft of another remnant's cloth is noticed as damage, and costs only itself" {
  expect_to_cost_only_itself(
    each(0..6),
    _ => json.encode(Draft.of(book.remnants[3].puzzle().solution)),
  )
}

test "a saved rug that wouldn't pass inspection is noticed as damage, and costs only itself" {
  expect_to_cost_only_itself(3, _ => json.encode(Draft.of(darn().uncut(Placement {}))))
}

test "a save that's cut short keeps the entries before the break" {
  text = json.encode(three_rugs())
  ledger = Ledger.read(text[..text.size - 10]) else panic("the whole save was thrown away")
  expect opened(ledger) == opened(three_rugs())[..5] + [none] and ledger.is_damaged
}

test "damage between the entries costs none of them" {
  (sound, damaged) = each((`"last_worked":"about"`, `"last_worked":7`), (`},"rugs":{`, ` "rugs" `))
  ledger = Ledger.read(json.encode(three_rugs()).replace(sound, damaged))
    else panic("the whole save was thrown away")
  expect opened(ledger) == opened(three_rugs()) and ledger.is_damaged
}

test "a damaged entry can't pass for another" {
  expect_to_cost_only_itself(each(0..6), _ => `{"rugs":{"about":{"lay":[],"cuts":[]}}}`)
}

test "an entry that's stuttered many times over is read only once" {
  expect_to_cost_only_itself(each(0, 3), _ => `{"darn":`.repeat(20_000))
}

test "a sound save is read as it was, even with work on a remnant that isn't in this book" {
  var ledger = three_rugs()
  ledger.record("silk", darn(), darn().solution)
  expect Ledger.read(json.encode(ledger)) == ledger
}

expect Ledger.read(each("moth-eaten", "", "null", "[]", `{"drafts":7}`, `{"rubs":{}}`)) is none
