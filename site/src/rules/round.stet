// One attempt at a design, which moves on a tick at a time.
import ./brush { Brush, Hand, ticks_per_second }
import ./courtyard { Courtyard, bucket_radius }
import ./drying { Sun, dried, dryings_per_second }
import ./grid { Cell, cell_count }
import ./masonry
import ./paving { Paving }
import ./reservoir { Reservoir, capacity, seep }

pub const ticks_per_drying = ticks_per_second / dryings_per_second

// An empty brush takes half a second to fill.
const soaked_per_tick = capacity.ceil_div(ticks_per_second / 2)

pub type Round {
  pub readonly courtyard: Courtyard,
  pub readonly paving: Paving,
  pub readonly brush: Brush,
  pub readonly reservoir: Reservoir = Reservoir.full(),
  pub readonly ticks: Int = 0,
}

// The stones begin dry, and the brush stands in the bucket.
pub fn Round.new(courtyard: Courtyard) -> Round {
  claim every water in result.paving.water { water == 0 }

  paving = Paving(masonry.stone_at_each_cell(courtyard.slabs), courtyard.sun_after(0.0))
  Round { courtyard, paving, brush: Brush(courtyard.bucket) }
}

pub fn Round.seconds(self) -> F64 { F64(@ticks) / F64(ticks_per_second) }
pub fn Round.fullness(self) -> F64 { F64(@reservoir.water) / F64(capacity) }
pub fn Round.is_dipping(self) -> Bool { @brush.head.distance_to(@courtyard.bucket) < bucket_radius }

pub fn Round.sun_under_brush(self) -> Sun {
  @paving.sun_at(grid.cell_at(@brush.head) else panic("the brush stays in the courtyard"))
}

pub fn Round.step(edit self, hand: Hand) {
  // The stones gain no more than the brush loses, and the brush gains only in the bucket.
  claim @paving.water.sum() - old @paving.water.sum()
    <= max(0, old @reservoir.water - @reservoir.water)
  claim @reservoir.water <= old @reservoir.water or @is_dipping()

  // If the brush is empty or lifted, each cell does nothing but dry, by its own stone's sun.
  claim if old @reservoir.water == 0 or not hand.is_pressing {
    every cell in 0..cell_count {
      @paving.water[cell]
        == if @ticks % ticks_per_drying == 0 {
          dried(old @paving.water[cell], @paving.sun_at(cell))
        } else {
          old @paving.water[cell]
        }
    }
  }

  claim @ticks == old @ticks + 1

  @ticks += 1
  @brush.follow(hand)
  if @is_dipping() {
    @reservoir.soak_up(soaked_per_tick)
  } else {
    @reservoir.give(edit @paving, @touched_cells(), seep(@brush.speed()))
  }

  if @ticks % ticks_per_drying == 0 {
    @paving.set_sun(@courtyard.sun_after(@seconds()))
    @paving.dry()
  }
}

// Bristles that brush past the bucket can't wet the stones under it.
fn Round.touched_cells(self) -> List<Cell> {
  @brush.touches(@fullness()).filter(cell => {
    grid.center_of(cell).distance_to(@courtyard.bucket) > bucket_radius
  })
}
