// The water that the brush holds. Nothing else in the game wets the paving.
import ./drying { Water }
import ./grid { Cell, cell_count }
import ./paving { Paving }

const milliliter = 1_000_000
pub const capacity = 400 * milliliter

pub type Reservoir { pub readonly water: Water }
  claim @water <= capacity

pub fn Reservoir.full() -> Reservoir { Reservoir { water: capacity } }

pub fn Reservoir.fullness(self) -> F64 { F64(@water) / F64(capacity) }

// This rounds up, so that only an empty brush shows nothing.
pub fn Reservoir.milliliters(self) -> Int {
  claim (result - 1) * milliliter < @water <= result * milliliter

  @water.ceil_div(milliliter)
}

pub fn Reservoir.soak_up(edit self, amount: Water) {
  claim @water == min(capacity, old @water + amount)

  @water += min(amount, capacity - @water)
}

// What one cell gets from a brush that holds `held`. Each touch in turn takes a share, or else all
// that the touches before it have left.
pub spec fn portion(cell: Int, touched: [Cell], share: Water, held: Water) -> Int {
  claim 0 <= result
  claim result == 0 or (held > 0 and touched.has(cell))

  last = touched.last() else return 0
  earlier = touched[..touched.size - 1]
  left = max(0, held - share * earlier.size)
  portion(cell, earlier, share, held) + if last == cell { min(share, left) } else { 0 }
}

// Gives `share` to each cell that's touched, for as long as the water lasts. A cell that's listed
// twice gets two shares.
pub fn Reservoir.give(edit self, edit paving: Paving, touched: [Cell], share: Water) {
  claim @water == max(0, old @water - share * touched.size)
  claim paving.water.sum() - old paving.water.sum() == old @water - @water
  claim every cell in 0..cell_count {
    paving.water[cell] == old paving.water[cell] or touched.has(cell)
  }

  claim every cell in 0..cell_count {
    paving.water[cell] == old paving.water[cell] + portion(cell, touched, share, old @water)
  }

  claim range_list(0, cell_count).sum(cell => portion(cell, touched, share, old @water))
    == old @water - @water

  claim if old @water == 0 { paving.water == old paving.water }
  claim paving.sun == old paving.sun and paving.stone_at == old paving.stone_at

  for cell in touched {
    amount = min(share, @water)
    @water -= amount
    paving.wet(cell, amount)
  }
}

pub const top_speed = 600

// In units a second.
pub type Speed = Int where 0 <= it <= top_speed

// The share that runs from a bristle at each touch. It's more at low speed, and a slow bristle also
// touches the same cell more often.
pub fn seep(speed: Speed) -> Water { 2300 - 2 * speed }

pub proof fn slower_gives_more(slow: Speed, fast: Speed) {
  claim if slow < fast { seep(slow) > seep(fast) > 0 }
}

test "the last of the water goes to the cells that are touched first" {
  var paving = Paving(List.filled(cell_count, 0), [50])
  var reservoir = Reservoir { water: 350 }
  reservoir.give(edit paving, [2, 0, 2, 3, 1], 100)
  expect paving.water[..5] == [100, 0, 200, 50, 0]
  expect reservoir.water == 0
}
