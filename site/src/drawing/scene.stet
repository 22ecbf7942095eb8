// Puts a picture of the courtyard together from its layers.
import browser
import ../rules/courtyard { Courtyard }
import ../rules/round { Round }
import ../rules/photo { Photo }
import ./broom
import ./bucket
import ./pen { Pen, new_layer, show_layer }
import ./shade
import ./stones
import ./water { WaterLayer }

// The parts of the picture that don't change while someone paints.
pub type Scene { ground: Pen, shadows: Pen, water: WaterLayer }

pub fn Scene.new(courtyard: Courtyard, scale: F64) -> Scene {
  ground = new_layer(scale)
  stones.draw_stones(ground, courtyard.slabs)
  stones.draw_chalk(ground, courtyard.design, scale)
  Scene { ground, shadows: shade.shadow_layer(courtyard.light), water: WaterLayer() }
}

pub fn Scene.draw(self, pen: Pen, round: Round, sight: Photo) {
  show_layer(pen, @ground)
  @water.draw(pen, sight)
  shade.draw_sun_on_stones(pen, round.courtyard.slabs, round.paving.sun)
  show_layer(pen, @shadows, opacity: 0.2)
  bucket.draw_bucket(pen, round.courtyard.bucket)
  broom.draw_brush(pen, round.brush, round.fullness())
}
