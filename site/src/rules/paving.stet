// The stones of a courtyard: the sun on each, and the water that lies on them.
import ./drying { Sun, Water, dried }
import ./grid { Cell, cell_count }

// `sun` has an entry for each stone, and the other lists have one for each cell.
pub type Paving {
  pub readonly stone_at: List<Int>,
  pub readonly sun: List<Sun>,
  pub readonly water: List<Water>,
}
  claim @stone_at.size == cell_count and @water.size == cell_count
  claim every stone in @stone_at { 0 <= stone < @sun.size }

pub fn Paving.new(stone_at: [Int], sun: [Sun]) -> Paving {
  require stone_at.size == cell_count
  require stone_at.all(stone => 0 <= stone < sun.size)
  claim every water in result.water { water == 0 }

  Paving { stone_at, sun, water: List<Water>.filled(cell_count, 0) }
}

pub fn Paving.sun_at(self, cell: Cell) -> Sun { @sun[@stone_at[cell]] }

pub fn Paving.set_sun(edit self, sun: [Sun]) {
  require sun.size == @sun.size

  @sun = sun
}

pub fn Paving.wet(edit self, cell: Cell, amount: Water) { @water[cell] += amount }

// One moment of drying. No cell is affected by any water but its own, or by another stone's sun.
pub fn Paving.dry(edit self) {
  claim every cell in 0..cell_count {
    @water[cell] == dried(old @water[cell], @sun[@stone_at[cell]])
  }

  claim @water.sum() <= old @water.sum()
  claim @sun == old @sun and @stone_at == old @stone_at

  for cell in 0..cell_count {
    if @water[cell] > 0 { @water[cell] = dried(@water[cell], @sun_at(cell)) }
  }
}
