// The remnants, from the easiest to the hardest.
import ./cloths { Cloth }
import ./puzzle { Puzzle }

// The id goes in addresses and in saved games, so it mustn't change (published.tests). The sketch
// has the remnant on the left and a rug that's made from it on the right, as `Puzzle.parse` reads
// them.
pub data Remnant { key id: Text, title: Text, cloth: Cloth, note: Text, sketch: Text }

pub fn Remnant.puzzle(self) -> Puzzle {
  rows = @sketch.lines()
  remnant = rows.map(row => row.cut('|').0).join(" ")
  finished = rows.filter_map(row => row.cut('|').1).join(" ")
  Puzzle.parse(remnant, finished, @cloth.sett()) else panic("{@title} isn't solved by its sketch")
}

pub const remnants: List<Remnant> = [
  Remnant {
    id: "darn",
    title: "A Plain Darn",
    cloth: :shepherd,
    note: "Make a square rug with its checks unbroken. That spare corner is just the size of the moth’s supper.",
    sketch: """
      aaaaa.. | aaaaa
      aaaaa.. | aaaaa
      a..aabb | abbaa
      a..aabb | abbaa
      aaaaa.. | aaaaa
      """,
  },
  Remnant {
    id: "drawer",
    title: "The Drawer",
    cloth: :harbor,
    note: "Not every hole wants a patch. Some can be pushed shut.",
    sketch: """
      bbbb.. | bbbb
      b..aaa | baaa
      b..aaa | baaa
      bbbb.. | bbbb
      """,
  },
  Remnant {
    id: "about",
    title: "About Face",
    cloth: :machair,
    note: "The patch is the right shape, but its checks are the wrong way about.",
    sketch: """
      aaaaabb | aaaaa
      aa..abb | aaBBa
      aa..a.. | aaBBa
      aaaaa.. | aaaaa
      aaaaa.. | aaaaa
      """,
  },
  Remnant {
    id: "friend",
    title: "False Friend",
    cloth: :shepherd,
    note: "The obvious patch fits the hole, and one way round it even fits the colors. Look closely at the weave.",
    sketch: """
      bbbbbb.. | bbbbbb
      b..aaaaa | baaaaa
      b..aaaaa | baaaaa
      bbbbbb.. | bbbbbb
      bbbbbb.. | bbbbbb
      bbbbbb.. | bbbbbb
      """,
  },
  Remnant {
    id: "steps",
    title: "Harbor Steps",
    cloth: :harbor,
    note: "Cut in a staircase, and each step can slide down onto the next.",
    sketch: """
      bbbbbbaa | bbbbbb
      bbbbbbaa | bbbbbb
      bbbb..aa | bbbbaa
      bbbbaaaa | bbbbaa
      bbbb.... | bbbbaa
      bb...... | bbaaaa
      """,
  },
  Remnant {
    id: "stile",
    title: "The Stile",
    cloth: :machair,
    note: "A cut can go in at one side of a moth hole and come out at another.",
    sketch: """
      bbaaaaa | aaaaa
      b.aaaaa | aaaaa
      bbbbaaa | bbaaa
      ...aaaa | baaaa
      ......a | bbbba
      """,
  },
  Remnant {
    id: "tail",
    title: "Head to Tail",
    cloth: :shepherd,
    note: "One end of this remnant was made for the other.",
    sketch: """
      bbbbbb. | aaaaaa
      bbbbbb. | aaaaaa
      bb..bb. | aaaaaa
      .aaaaaa | BBaaBB
      .aaaaaa | BBBBBB
      .aaaaaa | BBBBBB
      ...aa.. |
      """,
  },
  Remnant {
    id: "creel",
    title: "The Creel",
    cloth: :harbor,
    note: "One small hole, and a crooked road through it.",
    sketch: """
      ......aa | bbbbbb
      bbbbbbaa | bbbbaa
      bbbbaaaa | bbbbaa
      bbbb.aaa | bbaaaa
      bbaaaaaa | bbbaaa
      bbb..... | aaaaaa
      """,
  },
  Remnant {
    id: "oneway",
    title: "One-Way Cloth",
    cloth: :heather,
    note: "These colors run in a ring of three, so a piece that’s turned round reads backward.",
    sketch: """
      ..cccc. | bbbbbb
      bbbbbb. | bbbbbb
      bbbbbb. | bbcccc
      bb..aaa | bbbbbb
      bbbbbb. | bbbbbb
      bbbbbb. | baaabb
      b...bb. |
      """,
  },
  Remnant {
    id: "berries",
    title: "Rowan and Cream",
    cloth: :rowan,
    note: "The red comes round every third check, and it reads the same from either end.",
    sketch: """
      aaaaaaa. | aaaaaaa
      aaaaaaa. | aaaaaaa
      aaaa..a. | aaaaBBa
      aaabbbbb | aaaBBBB
      aaabbbbb | aaaBBBB
      aa.bbbb. | aaBBBBB
      aa.bbbb. | aaBBBBB
      ....bb.. |
      """,
  },
  Remnant {
    id: "stair",
    title: "The Long Stair",
    cloth: :shepherd,
    note: "A long way down. Count the treads before you cut.",
    sketch: """
      bb........ | bbaaaaaa
      bbbb...... | bbbbaaaa
      bbbbaaaaaa | bbbbaaaa
      bbbb..aaaa | bbbbaaaa
      bbbbbbaaaa | bbbbbbaa
      bbbbbbaaaa | bbbbbbaa
      bbbbbbbbaa | bbbbbbbb
      bbbbbbbbaa | bbbbbbbb
      """,
  },
  Remnant {
    id: "ghillie",
    title: "The Ghillie’s Offcut",
    cloth: :gun_club,
    note: "A repeat of four leaves a piece very few places to go.",
    sketch: """
      .....bbb. | aaaaaBBB
      aaaaabbb. | aaaaBBBB
      aaaa.bbb. | aaaaBBBB
      aaaa.bbb. | aaaaaBBB
      aaaaabbb. | aaaaaBBB
      aaaaabbbb | aaaaaBBB
      aaaaabbbb | aaaaaBBB
      aaaaabbb. | aaaaaBBB
      aaaaa.... |
      """,
  },
  Remnant {
    id: "comb",
    title: "The Wool Comb",
    cloth: :machair,
    note: "Teeth that have come apart can mesh again one tooth along.",
    sketch: """
      bbbbbbb.. | bbbbbbb
      b.bababa. | bababab
      b.baba.aa | bababaa
      b.baba.aa | bababaa
      ..aaaaaaa | aaaaaaa
      ..aaaaaaa | aaaaaaa
      ..aaaaaaa | aaaaaaa
      """,
  },
  Remnant {
    id: "crofts",
    title: "Three Crofts",
    cloth: :harbor,
    note: "Two pieces would do if the weave didn’t matter. It does.",
    sketch: """
      .....bbb | aaabbb
      .....bbb | aaabbb
      ccaaabbb | ccabbb
      ccaaa.bb | ccaabb
      cccca.bb | ccccbb
      ccccaabb | ccccbb
      """,
  },
  Remnant {
    id: "ragged",
    title: "The Ragged Edge",
    cloth: :shepherd,
    note: "A nick, a hole, and a cut that has to visit both.",
    sketch: """
      b.aaaaaaaa | aaaaaaaa
      bbaaaaaaaa | aaaaaaaa
      b..aaaaaaa | baaaaaaa
      bbbbaaaaaa | bbaaaaaa
      bbbaaaaaaa | baaaaaaa
      bbbbbbaaaa | bbbbaaaa
      .....aaaaa | bbbaaaaa
      ........aa | bbbbbbaa
      """,
  },
  Remnant {
    id: "hedge",
    title: "Rowan Hedge",
    cloth: :rowan,
    note: "Most of this rug is made already. The trouble is all down the sides.",
    sketch: """
      ..aaaa.... | aaaabbCC
      ..aaaacc.. | aaaabbCC
      ..aaaacc.. | aaaabbCC
      bbaaaaccaa | aaaabbaa
      bbaaaa..aa | aaaabbaa
      bbaaaaaaaa | aaaaaaaa
      bbaaaaaaaa | aaaaaaaa
      bbaaaaaaaa | aaaaaaaa
      """,
  },
  Remnant {
    id: "dyke",
    title: "Drystone Dyke",
    cloth: :machair,
    note: "Four stones to lay, and no mortar.",
    sketch: """
      ....aaaa | aaaabb
      .dddaaaa | aaaabb
      cccc..bb | ccccbb
      ccccccbb | cccccc
      ccccccbb | cccccc
      ccc..... | cccddd
      """,
  },
  Remnant {
    id: "tide",
    title: "Spring Tide",
    cloth: :tide,
    note: "Nothing here can be turned against the others. Everything has to slide.",
    sketch: """
      ..bbbbbbb | bbbbbbb
      ccb..bbbb | bccbbbb
      ccc..abbb | acccbbb
      ..cccaaab | aaacccb
      ccc..abbb | acccbbb
      ccc..abbb | acccbbb
      ccc..abbb | acccbbb
      """,
  },
  Remnant {
    id: "peat",
    title: "The Peat Stack",
    cloth: :gun_club,
    note: "A small remnant with a long repeat, and hardly a straight edge on it.",
    sketch: """
      .bbbc.c. | CCCbbb
      bbbbccc. | CCbbbb
      bbbb.cc. | CCbbbb
      .bbb.cc. | CCCbbb
      .bbaccca | CaCbba
      ..aaaaaa | aaaaaa
      """,
  },
  Remnant {
    id: "laird",
    title: "The Laird’s Rug",
    cloth: :estate,
    note: "The best cloth in the mill. Take your time.",
    sketch: """
      .ccc.aaaa. | aaaaCCCC
      .ccccaaaaa | aaaaaCCC
      ccc..aaaaa | aaaaaCCC
      ccc..aaab. | aaaCCCCb
      ccccbaaab. | aaabCCCb
      .bbbbbbbb. | bbbbbbbb
      .bbbbbbbb. | bbbbbbbb
      .bbbbbbbb. | bbbbbbbb
      """,
  },
]
