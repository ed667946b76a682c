// The cloths that the mill weaves.
import ./sett { Sett }

// No stripe of a sett looks like another, from either end. So the eye can tell from any one cell
// how the pattern goes on, and a seam is never refused for a reason that can't be seen.
pub table Cloth | label: Str           | threads: Str {
  shepherd      | "Shepherd’s check"   | "ppprrppp cccccccc"
  harbor        | "Harbor check"       | "sssggsss hhhhhhhh"
  machair       | "Machair check"      | "mmmmmmmm cccbbccc"
  rowan         | "Rowanberry check"   | "rrrpprrr cccccccn nccccccc"
  heather       | "Heather three-step" | "tttttcct cccccmmc lllllttl"
  gun_club      | "Gun club check"     | "pppggppp cmmccccc bbbbbbbb cccccmmc"
  tide          | "Tide three-step"    | "nnnnnhhn hhhhhssh gggggbbg"
  estate        | "Estate check"       | "nnnrrnnn occooooo mmmggmmm ooooocco"
}

pub fn Cloth.sett(self) -> Sett { Sett.parse(@threads) else panic("{@label} is miswritten") }
