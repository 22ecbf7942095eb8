// One attempt at a design, which moves on a tick at a time.
import ./brush { Brush, Hand, ticks_per_second }
import ./courtyard { Courtyard, bucket_radius }
import ./drying { Sun, dried, dryings_per_second }
import ./grid { Cell, cell_count }
import ./masonry
import ./paving { Paving }
import ./reservoir { Reservoir, capacity, portion, seep }

pub const ticks_per_drying = ticks_per_second / dryings_per_second

// An empty brush takes half a second to fill.
const soaked_per_tick = capacity.ceil_div(ticks_per_second / 2)

pub type Round {
  pub readonly courtyard: Courtyard,
  pub readonly paving: Paving,
  pub readonly brush: Brush,
  pub readonly reservoir: Reservoir = Reservoir.full(),
  pub readonly ticks: Int = 0,
}
  claim @ticks >= 0

  // The stones are the courtyard's, and have the sun that it gave them at the latest drying.
  claim @paving.stone_at == masonry.stone_at_each_cell(@courtyard.slabs)
  claim @paving.sun == @courtyard.sun_after(seconds_in(@ticks - @ticks % ticks_per_drying))

  // The stones gain no more than the brush loses, and the brush gains only in the bucket.
  claim every method {
    @paving.water.sum() - old @paving.water.sum() <= max(0, old @reservoir.water - @reservoir.water)
  }

  claim every method { @reservoir.water <= old @reservoir.water or @is_dipping() }

// The stones begin dry, and the brush stands in the bucket.
pub fn Round.new(courtyard: Courtyard) -> Round {
  claim every water in result.paving.water { water == 0 }
  claim identical(result.courtyard, courtyard) and result.ticks == 0
  claim result.reservoir.water == capacity

  paving = Paving(masonry.stone_at_each_cell(courtyard.slabs), courtyard.sun_after(seconds_in(0)))
  Round { courtyard, paving, brush: Brush(courtyard.bucket) }
}

fn seconds_in(ticks: Int) -> F64 { F64(ticks) / F64(ticks_per_second) }

pub fn Round.seconds(self) -> F64 { seconds_in(@ticks) }
pub fn Round.fullness(self) -> F64 { @reservoir.fullness() }
pub fn Round.is_dipping(self) -> Bool { @brush.head.distance_to(@courtyard.bucket) < bucket_radius }

pub fn Round.sun_under_brush(self) -> Sun {
  @paving.sun_at(grid.cell_at(@brush.head) else panic("the brush stays in the courtyard"))
}

pub fn Round.step(edit self, hand: Hand) {
  // Whatever the brush is doing, each cell gets its portion. At every fourth tick it then dries,
  // once, by the sun that's on its own stone at that moment.
  claim every cell in 0..cell_count {
    wetted = old @paving.water[cell] + @poured_on(cell, old @reservoir)
    sun = @courtyard.sun_on(@courtyard.slabs[@paving.stone_at[cell]], @seconds())
    @paving.water[cell] == if @ticks % ticks_per_drying == 0 { dried(wetted, sun) } else { wetted }
  }

  // In the bucket the brush fills. Anywhere else, it loses exactly what the cells get.
  claim @reservoir.water
    == if @is_dipping() {
      min(capacity, old @reservoir.water + soaked_per_tick)
    } else {
      old @reservoir.water - range_list(0, cell_count).sum(cell => @poured_on(cell, old @reservoir))
    }

  // A cell gains water only if a bristle touches it, and never if it's under the bucket.
  claim every cell in 0..cell_count {
    if @paving.water[cell] > old @paving.water[cell] {
      @brush.touches(old @fullness()).has(cell) and @is_clear_of_bucket(cell)
    }
  }

  // Between dryings, no water goes missing.
  claim if @ticks % ticks_per_drying != 0 and not @is_dipping() {
    @paving.water.sum() + @reservoir.water == old @paving.water.sum() + old @reservoir.water
  }

  // If the brush is empty or lifted, each cell does nothing but dry, by its own stone's sun.
  claim if old @reservoir.water == 0 or not hand.is_pressing {
    every cell in 0..cell_count {
      @paving.water[cell]
        == if @ticks % ticks_per_drying == 0 {
          dried(old @paving.water[cell], @paving.sun_at(cell))
        } else {
          old @paving.water[cell]
        }
    }
  }

  claim identical(@brush, after_following(old @brush, hand))
  claim @ticks == old @ticks + 1 and identical(@courtyard, old @courtyard)

  @brush.follow(hand)
  if @is_dipping() {
    @reservoir.soak_up(soaked_per_tick)
  } else {
    @reservoir.give(edit @paving, @touched_cells(), seep(@brush.speed()))
  }

  @ticks += 1
  if @ticks % ticks_per_drying == 0 {
    @paving.set_sun(@courtyard.sun_after(seconds_in(@ticks)))
    @paving.dry()
  }
}

// Bristles that brush past the bucket can't wet the stones under it.
fn Round.touched_cells(self) -> List<Cell> {
  @brush.touches(@fullness()).filter(cell => {
    grid.center_of(cell).distance_to(@courtyard.bucket) > bucket_radius
  })
}

// What a cell gets in the tick that brought the brush here, if the brush began it with `reservoir`.
spec fn Round.poured_on(self, cell: Cell, reservoir: Reservoir) -> Int {
  if @is_dipping() { return 0 }
  touched = @brush.touches(reservoir.fullness()).filter(other => @is_clear_of_bucket(other))
  portion(cell, touched, seep(@brush.speed()), reservoir.water)
}

spec fn Round.is_clear_of_bucket(self, cell: Cell) -> Bool {
  grid.center_of(cell).distance_to(@courtyard.bucket) > bucket_radius
}

spec fn after_following(brush: Brush, hand: Hand) -> Brush {
  var moved = brush
  moved.follow(hand)
  moved
}
