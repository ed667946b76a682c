// What visitors already have in their browsers and bookmarks has to go on working.
import ./book
import ./ledger { Ledger }
import ./puzzle { Puzzle }

// Each remnant as it was published: its id, its cells, and a rug that a player may have made of it.
// Add a row for a new remnant, but never change one to suit the book.
const published: List<(Text, Text, Text)> = [
  ("darn", "aaaaa.. aaaaa.. a..aabb a..aabb aaaaa..", "aaaaa aaaaa abbaa abbaa aaaaa"),
  ("drawer", "bbbb.. b..aaa b..aaa bbbb..", "bbbb baaa baaa bbbb"),
  ("about", "aaaaabb aa..abb aa..a.. aaaaa.. aaaaa..", "aaaaa aaBBa aaBBa aaaaa aaaaa"),
  (
    "friend",
    "bbbbbb.. b..aaaaa b..aaaaa bbbbbb.. bbbbbb.. bbbbbb..",
    "bbbbbb baaaaa baaaaa bbbbbb bbbbbb bbbbbb",
  ),
  (
    "steps",
    "bbbbbbaa bbbbbbaa bbbb..aa bbbbaaaa bbbb.... bb......",
    "bbbbbb bbbbbb bbbbaa bbbbaa bbbbaa bbaaaa",
  ),
  ("stile", "bbaaaaa b.aaaaa bbbbaaa ...aaaa ......a", "aaaaa aaaaa bbaaa baaaa bbbba"),
  (
    "tail",
    "bbbbbb. bbbbbb. bb..bb. .aaaaaa .aaaaaa .aaaaaa ...aa..",
    "aaaaaa aaaaaa aaaaaa BBaaBB BBBBBB BBBBBB",
  ),
  (
    "creel",
    "......aa bbbbbbaa bbbbaaaa bbbb.aaa bbaaaaaa bbb.....",
    "bbbbbb bbbbaa bbbbaa bbaaaa bbbaaa aaaaaa",
  ),
  (
    "oneway",
    "..cccc. bbbbbb. bbbbbb. bb..aaa bbbbbb. bbbbbb. b...bb.",
    "bbbbbb bbbbbb bbcccc bbbbbb bbbbbb baaabb",
  ),
  (
    "berries",
    "aaaaaaa. aaaaaaa. aaaa..a. aaabbbbb aaabbbbb aa.bbbb. aa.bbbb. ....bb..",
    "aaaaaaa aaaaaaa aaaaBBa aaaBBBB aaaBBBB aaBBBBB aaBBBBB",
  ),
  (
    "stair",
    "bb........ bbbb...... bbbbaaaaaa bbbb..aaaa bbbbbbaaaa bbbbbbaaaa bbbbbbbbaa bbbbbbbbaa",
    "bbaaaaaa bbbbaaaa bbbbaaaa bbbbaaaa bbbbbbaa bbbbbbaa bbbbbbbb bbbbbbbb",
  ),
  (
    "ghillie",
    ".....bbb. aaaaabbb. aaaa.bbb. aaaa.bbb. aaaaabbb. aaaaabbbb aaaaabbbb aaaaabbb. aaaaa....",
    "aaaaaBBB aaaaBBBB aaaaBBBB aaaaaBBB aaaaaBBB aaaaaBBB aaaaaBBB aaaaaBBB",
  ),
  (
    "comb",
    "bbbbbbb.. b.bababa. b.baba.aa b.baba.aa ..aaaaaaa ..aaaaaaa ..aaaaaaa",
    "bbbbbbb bababab bababaa bababaa aaaaaaa aaaaaaa aaaaaaa",
  ),
  (
    "crofts",
    ".....bbb .....bbb ccaaabbb ccaaa.bb cccca.bb ccccaabb",
    "aaabbb aaabbb ccabbb ccaabb ccccbb ccccbb",
  ),
  (
    "ragged",
    "b.aaaaaaaa bbaaaaaaaa b..aaaaaaa bbbbaaaaaa bbbaaaaaaa bbbbbbaaaa .....aaaaa ........aa",
    "aaaaaaaa aaaaaaaa baaaaaaa bbaaaaaa baaaaaaa bbbbaaaa bbbaaaaa bbbbbbaa",
  ),
  (
    "hedge",
    "..aaaa.... ..aaaacc.. ..aaaacc.. bbaaaaccaa bbaaaa..aa bbaaaaaaaa bbaaaaaaaa bbaaaaaaaa",
    "aaaabbCC aaaabbCC aaaabbCC aaaabbaa aaaabbaa aaaaaaaa aaaaaaaa aaaaaaaa",
  ),
  (
    "dyke",
    "....aaaa .dddaaaa cccc..bb ccccccbb ccccccbb ccc.....",
    "aaaabb aaaabb ccccbb cccccc cccccc cccddd",
  ),
  (
    "tide",
    "..bbbbbbb ccb..bbbb ccc..abbb ..cccaaab ccc..abbb ccc..abbb ccc..abbb",
    "bbbbbbb bccbbbb acccbbb aaacccb acccbbb acccbbb acccbbb",
  ),
  (
    "peat",
    ".bbbc.c. bbbbccc. bbbb.cc. .bbb.cc. .bbaccca ..aaaaaa",
    "CCCbbb CCbbbb CCbbbb CCCbbb CaCbba aaaaaa",
  ),
  (
    "laird",
    ".ccc.aaaa. .ccccaaaaa ccc..aaaaa ccc..aaab. ccccbaaab. .bbbbbbbb. .bbbbbbbb. .bbbbbbbb.",
    "aaaaCCCC aaaaaCCC aaaaaCCC aaaCCCCb aaabCCCb bbbbbbbb bbbbbbbb bbbbbbbb",
  ),
]

test "every published remnant keeps its id, and the work and the rug that were saved under it" {
  for (id, cells, finished) in published {
    remnant = book.remnants.first_where(remnant => remnant.id == id) else panic("{id} is gone")
    today = remnant.puzzle()
    then = Puzzle.parse(cells, finished, today.sett) else panic("{id}'s rug no longer passes")
    var ledger = Ledger()
    ledger.record(id, then, then.solution)
    expect ledger.work_on(id, today) == then.solution
    expect ledger.best_rug(id, today) == then.solution
  }
}

test "every remnant in the book has its row" {
  expect book.remnants.map(remnant => remnant.id).sorted() == published.map(row => row.0).sorted()
}
