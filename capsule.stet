// A simulated time capsule, whose cells each leak at their own rate.
//
// The gap between a cell's charge and the floor halves at a steady pace, and a cell that's written
// below the floor keeps its charge. A cell's rate is the typical one times e^(spread * z), where z
// is drawn once from the standard normal distribution, so no rate is negative. A reading is rounded
// to a whole number, which makes ties common once the cells are near the floor.

pub module

import ./drain
import ./draw
import ./sealed

pub type Years = F64 where it >= 0.0 and it.is_finite()
pub type HalfLife = F64 where it > 0.0 and it.is_finite()
pub type Spread = F64 where 0.0 <= it <= 1.0
pub type Floor = u16

pub data Leak {
  half_life: HalfLife = 10.0,  // The years in which a typical cell drains halfway to the floor.
  spread: Spread = 0.01,       // How much the rates differ, as a fraction of the typical one.
  seed: Int = 0,               // The same seed gives the same rates.
  floor: Floor = 0,            // The charge at which the cells settle.
}

pub type Capsule {
  cells: List<sealed.Cell>,
  charges: List<u16>,  // It's empty if they're all levels, since the cells then have them.
  slowest: sealed.Cell,
  fastest: sealed.Cell,
  half_life: HalfLife,
  pub readonly floor: Floor,
} where charges.is_empty() or charges.size == cells.size
  // The readings' estimates rely on this.
  claim every cell in @cells { @slowest <= cell <= @fastest }

// Seals cells in a capsule, and draws the rate at which each will leak.
pub fn Capsule.new(take cells: List<u16>, leak: Leak = Leak {}) -> Capsule {
  claim result.written() == old cells
  claim result.floor == leak.floor

  (sealed_cells, survey) = draw.seal(cells, leak.seed, F32(leak.spread))
  Capsule {
    cells: sealed_cells,
    charges: if survey.are_levels { [] } else { cells },
    slowest: survey.slowest,
    fastest: survey.fastest,
    half_life: leak.half_life,
    floor: leak.floor,
  }
}

// Returns what each cell reads this long after the capsule was sealed. Reading doesn't disturb the
// cells, so one capsule can be read at many ages, in any order.
pub fn Capsule.read_after(self, years: Years) -> List<u16> {
  // No cell reads more than was written in it.
  claim result.size == @written().size
  claim every cell in 0..result.size { result[cell] <= @written()[cell] }

  // No cell sinks below the floor, and one that starts below it loses nothing.
  claim every cell in 0..result.size { result[cell] >= min(@written()[cell], @floor) }

  drain.readings(@cells, @charges, @deviation(), F32(years / @half_life), @floor)
}

// Each rate is a multiple of the typical one, and is within this of 1.
fn Capsule.deviation(self) -> F64 {
  max(1.0 - F64(sealed.rate(@slowest)), F64(sealed.rate(@fastest)) - 1.0)
}

// The charges that were sealed.
pub spec fn Capsule.written(self) -> [u16] {
  if @charges.is_empty() { @cells.map(cell => u16(sealed.level(cell))) } else { @charges }
}
