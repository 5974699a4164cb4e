// What the stranded vehicle carries: a load, and a box on its roof that weighs nothing.

pub const heaviest_load = 1200
pub const load_step = 50
pub const tallest_box = 24

pub type Load = Int where 0 <= it <= heaviest_load and it % load_step == 0
pub type BoxHeight = Int where 0 <= it <= tallest_box

pub table Stowage | label: Str {
  cabin           | "Cabin"
  trunk           | "Trunk or bed"
  hitch           | "Hitch carrier"
}

pub data Cargo {
  load: Load = 0,
  // This counts only when there's a load, but is remembered while there's none.
  stowage: Stowage = :cabin,
  box: BoxHeight = 0,
}

pub fn Cargo.is_empty(self) -> Bool { @load == 0 and @box == 0 }
