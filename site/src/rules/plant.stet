// One bromeliad: how much it holds, where it catches water, and where its overflow goes.
import json { Json }
import ./tree { Perch }

// Water is counted in whole drops, so that none is lost to rounding.
pub const drops_per_mm = 4

// `depth_mm` is how deep it is when upright, and `mouth` is how far its opening reaches each way.
pub table Kind | label: Str   | shape: Str | depth_mm: Size | mouth: Size | stature: Size {
  saucer       | "Neoregelia" | "wide"     | 20             | 44          | 42
  cup          | "Guzmania"   | "medium"   | 32             | 36          | 54
  vase         | "Aechmea"    | "narrow"   | 46             | 29          | 68
}

pub Kind is Json

// In degrees, where a plant with a positive tilt leans to the right.
pub const most_tilt = 30
pub const tilt_step = 5
pub type Tilt = Int where -most_tilt <= it <= most_tilt

// Of the tilts that are a whole number of steps, the one that's nearest to `degrees`.
pub fn nearest_tilt(degrees: Int) -> Tilt {
  ((degrees + tilt_step / 2).floor_div(tilt_step) * tilt_step).clamp(-most_tilt, most_tilt)
}

pub data Plant { kind: Kind, perch: Perch, tilt: Tilt = 0, water: Size = 0, has_wick: Bool = false }
pub Plant is Json

// The further a plant leans, the less it holds.
pub fn Plant.capacity(self) -> Size {
  claim 0 < result <= @kind.depth_mm * drops_per_mm

  @kind.depth_mm * (75 - @tilt.abs()) / 75 * drops_per_mm
}

// Rounded up, so that only a pool with no water at all is 0 mm deep.
pub fn Plant.depth_mm(self) -> Int {
  claim (result - 1) * drops_per_mm < @water <= result * drops_per_mm

  @water.ceil_div(drops_per_mm)
}

pub fn Plant.height(self) -> Int { tree.height_at(@perch.y()) }

pub fn Plant.mouth_x(self) -> Int { @perch.x + @tilt * @kind.stature / 80 }
pub fn Plant.rim_y(self) -> Int { @perch.y() - @kind.stature }
pub fn Plant.is_open_to(self, x: Int) -> Bool { (x - @mouth_x()).abs() <= @kind.mouth }

// A leaning plant drips from the tip of its lowest leaf, and an upright one through its roots.
pub fn Plant.spout_x(self) -> Int {
  if @tilt == 0 { return @perch.x }
  reach = 50 + @tilt.abs() * 5 / 2
  if @tilt > 0 { @perch.x + reach } else { @perch.x - reach }
}

pub fn Plant.spout_y(self) -> Int {
  // Overflow starts below the rim, so it can't fall back into the pool that it left.
  claim result > @rim_y()

  @perch.y() - if @tilt == 0 { 0 } else { 16 }
}
