// All that stays the same from one attempt at a design to the next.
import ./design { Design }
import ./drying { Sun }
import ./light { Light, under_cloud }
import ./masonry { Slab }
import ./vector { Vector }

pub const bucket_radius = 46.0

// `clear_sun` is the sun on each stone when no cloud is over it.
pub type Courtyard {
  pub readonly slabs: List<Slab>,
  pub readonly light: Light,
  pub readonly bucket: Vector,
  pub readonly design: Design,
  clear_sun: List<Sun>,
}
  claim @clear_sun == @slabs.map(slab => @light.clear_sun_on(slab))

pub fn Courtyard.new(slabs: [Slab], light: Light, bucket: Vector, design: Design) -> Courtyard {
  Courtyard { slabs, light, bucket, design, clear_sun: slabs.map(slab => light.clear_sun_on(slab)) }
}

// The sun on each stone, this long after a round began.
pub fn Courtyard.sun_after(self, seconds: F64) -> List<Sun> {
  claim result == @slabs.map(slab => @sun_on(slab, seconds))

  if not @light.has_cloud { return @clear_sun }
  List.filled_by(@slabs.size, stone => under_cloud(@clear_sun[stone], @slabs[stone], seconds))
}

// A stone's sun comes from the light and from where that stone lies, and from nothing else.
pub spec fn Courtyard.sun_on(self, slab: Slab, seconds: F64) -> Sun {
  clear = @light.clear_sun_on(slab)
  if @light.has_cloud { under_cloud(clear, slab, seconds) } else { clear }
}
