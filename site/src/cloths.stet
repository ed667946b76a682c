// The cloths that the mill weaves.
import ./sett { Sett }

// No stripe of a sett looks like another, from either end. So the eye can tell from any one cell
// how the pattern goes on, and a seam is never refused for a reason that can't be seen.
pub table Cloth | label: Str           | threads: Str {
  shepherd      | "Shepherd’s check"   | "pppppppggppppppp cccccccccccccccc"
  harbor        | "Harbor check"       | "ssssssssssssssss hhhhhhhbbhhhhhhh"
  machair       | "Machair check"      | "mmmmmmmmmmmmmmmm cccccccrrccccccc"
  rowan         | "Rowanberry check"   | "rrrrrrrggrrrrrrr ccccccccccccccnn nncccccccccccccc"
  heather       | "Heather three-step" | "tttttttttttccttt cccccccccccttccc mmmmmmmmmmmggmmm"
  gun_club      | "Gun club check"     | "pppppppggppppppp cccmmccccccccccc bbbbbbbbbbbbbbbb cccccccccccmmccc"
  tide          | "Tide three-step"    | "nnnnnnnnnnnhhnnn hhhhhhhhhhhsshhh gggggggggggbbggg"
  estate        | "Estate check"       | "nnnnnnnrrnnnnnnn cccbbccccccccccc mmmmmmmggmmmmmmm cccccccccccbbccc"
}

pub fn Cloth.sett(self) -> Sett { Sett.parse(@threads) else panic("{@label} is miswritten") }
