// Puts a picture of the courtyard together from its layers.
import browser
import ../rules/courtyard { Courtyard }
import ../rules/photo { Photo }
import ./bucket
import ./cells
import ./garden
import ./pen { Pen, new_layer, show_layer }
import ./pixels { PixelLayer }
import ./shade
import ./stones
import ./water { draw_water }

// The layers are drawn once for a courtyard, except for the water's, and chalk that's being drawn.
pub type Scene {
  courtyard: Courtyard,
  ground: Pen,
  shadows: Pen,
  plants: Pen,
  own_cells: List<Bool>? = none,
  own_chalk: Pen? = none,
  water: PixelLayer,
}

pub fn Scene.new(courtyard: Courtyard, scale: F64, has_chalk: Bool) -> Scene {
  ground = new_layer(scale)
  stones.draw_stones(ground, courtyard.slabs)
  if has_chalk { stones.draw_chalk(ground, courtyard.design, scale) }
  plants = new_layer(scale)
  garden.draw_plants(plants, courtyard)
  Scene {
    courtyard,
    ground,
    shadows: shade.shadow_layer(courtyard.light),
    plants,
    water: PixelLayer(),
  }
}

// A player's design may run into a corner, so its chalk goes over the plants.
pub fn Scene.chalk_cells(edit self, own_cells: List<Bool>?) {
  if own_cells == @own_cells { return }
  @own_cells = own_cells
  @own_chalk = own_cells.map(covers => cells.chalk_layer(covers))
}

// Every wet cell counts in the score, so the water goes over anything that could hide it.
pub fn Scene.draw(self, pen: Pen, sight: Photo, seconds: F64) {
  show_layer(pen, @ground)
  shade.draw_sun_on_stones(pen, @courtyard.slabs, @courtyard.sun_after(seconds))
  show_layer(pen, @shadows, opacity: 0.2)
  bucket.draw_bucket(pen, @courtyard.bucket)
  show_layer(pen, @plants)
  if @own_chalk is some(chalk) { show_layer(pen, chalk) }
  draw_water(pen, @water, sight)
  if @courtyard.light.has_cloud { shade.draw_cloud(pen, seconds) }
}
