// The remnants, from the easiest to the hardest.
import ./cloths { Cloth }
import ./puzzle { Puzzle }

// The id goes in addresses and in saved games, so it mustn't change. The sketch has the remnant on
// the left and a rug that's made from it on the right, as `Puzzle.parse` reads them.
pub data Remnant { key id: Text, title: Text, cloth: Cloth, note: Text, sketch: Text }

pub fn Remnant.puzzle(self) -> Puzzle {
  rows = @sketch.lines()
  remnant = rows.map(row => row.cut('|').0).join(" ")
  finished = rows.filter_map(row => row.cut('|').1).join(" ")
  Puzzle.parse(remnant, finished, @cloth.sett()) else panic("{@title} isn't solved by its sketch")
}

pub const remnants: List<Remnant> = [
  Remnant {
    id: "darn",
    title: "A Plain Darn",
    cloth: :shepherd,
    note: "The moths have been at it, and there’s a spare corner just the size of their supper.",
    sketch: """
      aaaaa.. | aaaaa
      aaaaa.. | aaaaa
      a..aabb | abbaa
      a..aabb | abbaa
      aaaaa.. | aaaaa
      """,
  },
  Remnant {
    id: "drawer",
    title: "The Drawer",
    cloth: :harbor,
    note: "Not every hole wants a patch. Some can be pushed shut.",
    sketch: """
      bbbb.. | bbbb
      b..aaa | baaa
      b..aaa | baaa
      bbbb.. | bbbb
      """,
  },
  Remnant {
    id: "about",
    title: "About Face",
    cloth: :machair,
    note: "The patch is the right shape, but its checks are the wrong way about.",
    sketch: """
      aaaaabb | aaaaa
      aa..abb | aaBBa
      aa..a.. | aaBBa
      aaaaa.. | aaaaa
      aaaaa.. | aaaaa
      """,
  },
  Remnant {
    id: "friend",
    title: "False Friend",
    cloth: :shepherd,
    note: "The obvious patch fits the hole, and one way round it even fits the colors. Look closely at the weave.",
    sketch: """
      bbbbbb.. | bbbbbb
      b..aaaaa | baaaaa
      b..aaaaa | baaaaa
      bbbbbb.. | bbbbbb
      bbbbbb.. | bbbbbb
      bbbbbb.. | bbbbbb
      """,
  },
  Remnant {
    id: "steps",
    title: "Harbor Steps",
    cloth: :harbor,
    note: "Cut in a staircase, and each step can slide down onto the next.",
    sketch: """
      bbbbbbaa | bbbbbb
      bbbbbbaa | bbbbbb
      bbbb..aa | bbbbaa
      bbbbaaaa | bbbbaa
      bbbb.... | bbbbaa
      bb...... | bbaaaa
      """,
  },
  Remnant {
    id: "stile",
    title: "The Stile",
    cloth: :machair,
    note: "A cut can go in at one side of a moth hole and come out at another.",
    sketch: """
      bbaaaaa | aaaaa
      b.aaaaa | aaaaa
      bbbbaaa | bbaaa
      ...aaaa | baaaa
      ......a | bbbba
      """,
  },
  Remnant {
    id: "tail",
    title: "Head to Tail",
    cloth: :shepherd,
    note: "One end of this remnant was made for the other.",
    sketch: """
      bbbbbb. | aaaaaa
      bbbbbb. | aaaaaa
      bb..bb. | aaaaaa
      .aaaaaa | BBaaBB
      .aaaaaa | BBBBBB
      .aaaaaa | BBBBBB
      ...aa.. |
      """,
  },
  Remnant {
    id: "creel",
    title: "The Creel",
    cloth: :harbor,
    note: "One small hole, and a crooked road through it.",
    sketch: """
      ......aa | bbbbbb
      bbbbbbaa | bbbbaa
      bbbbaaaa | bbbbaa
      bbbb.aaa | bbaaaa
      bbaaaaaa | bbbaaa
      bbb..... | aaaaaa
      """,
  },
]
