// The disc of metal that a coin is struck from.
import shading as s
import ./cell { Cell, Depth, Grain, Thickness, millimeter }
import ./coin { Coin }
import ./grid { Spot, cell_count, side }

// `density` is in micrograms for each cubic millimeter.
pub table Alloy | label: Str | grain: Grain | density: Int {
  gold          | "Gold"     | 1300         | 19_300
  silver        | "Silver"   | 1600         | 10_500
  bronze        | "Bronze"   | 2100         | 8_800
}

pub const min_tenths = 8
pub const max_tenths = 32
pub type Tenths = Int where min_tenths <= it <= max_tenths

// `tenths` is the thickness, in tenths of a millimeter.
pub data Blank { alloy: Alloy = :silver, tenths: Tenths = 20 }

pub fn Blank.thickness(self) -> Thickness { @tenths * millimeter / 10 }

// The weight of some of this blank's metal, to the nearest hundredth of a gram.
pub fn Blank.centigrams(self, metal: Int) -> Int {
  require metal >= 0
  claim is_rounded_weight(result, metal, @alloy)

  cubic_millimeter = millimeter * grid.cells_per_millimeter * grid.cells_per_millimeter
  centigram = cubic_millimeter * 10_000
  (metal * @alloy.density + centigram / 2) / centigram
}

// Whether a weight is right to within some `halves` of a centigram. A nanometer of metal over one
// cell is 4e-8 cubic millimeters, so both sides are in 1e-8 micrograms.
pub spec fn is_weight(centigrams: Int, metal: Int, alloy: Alloy, halves: Int) -> Bool {
  (centigrams * 1_000_000_000_000 - metal * 4 * alloy.density).abs() <= halves * 500_000_000_000
}

// The nearest weight, with a half rounded up. So the same metal always has the same figure.
pub spec fn is_rounded_weight(centigrams: Int, metal: Int, alloy: Alloy) -> Bool {
  -500_000_000_000 < centigrams * 1_000_000_000_000 - metal * 4 * alloy.density <= 500_000_000_000
}

// Lays a blank between two dies, given the depth of each over every cell. Blanks are cut and placed
// by hand, so each `seed` gives another outline and another grain.
pub fn Blank.place(self, obverse: [Depth], reverse: [Depth], seed: u16) -> Coin {
  require obverse.size == cell_count and reverse.size == cell_count
  claim result.trimmed_metal == 0
  claim every spot in 0..cell_count {
    result.cells[spot].obverse == obverse[spot] and result.cells[spot].reverse == reverse[spot]
  }

  Coin(List.filled_by(cell_count, spot => Cell {
    metal: @metal_at(spot, seed),
    obverse: obverse[spot],
    reverse: reverse[spot],
    grain: grain_at(spot, seed, @alloy),
  }))
}

// A blank lies wholly under the design, so it has no rim until it's struck.
fn Blank.metal_at(self, spot: Spot, seed: u16) -> Thickness {
  claim result <= @thickness()
  claim if result > 0 { grid.is_within(spot, grid.design_radius) }

  if not grid.is_within(spot, grid.design_radius) { return 0 }
  (F32(@thickness()) * cover_at(spot, seed)).to_int_clamped(0, @thickness())
}

fn from_middle(spot: Spot) -> s.Vec2 {
  s.vec2(F32(spot % side), F32(spot / side)) - F32(side - 1) / 2
}

// How much of a cell the blank covers, from 0.0 to 1.0.
fn cover_at(spot: Spot, seed: u16) -> F32 {
  at = from_middle(spot) - s.direction(F32(seed) * 2.4) * 0.9
  wobble = s.noise(at.normalize_or_zero() * 1.3 + F32(seed) * 7.3) * 2
  s.saturate(F32(grid.blank_radius) + 1 - wobble - at.length())
}

fn grain_at(spot: Spot, seed: u16, alloy: Alloy) -> Grain {
  patchiness = s.noise(from_middle(spot) / 17 + F32(seed) * 3.1)
  (F32(alloy.grain) * (0.72 + 0.56 * patchiness)).to_int_clamped(1, 10_000)
}
