// All that stays the same from one attempt at a design to the next.
import ./design { Design }
import ./light { Light }
import ./masonry { Slab }
import ./vector { Vector }

pub const bucket_radius = 46.0

pub data Courtyard { slabs: List<Slab>, light: Light, bucket: Vector, design: Design }
