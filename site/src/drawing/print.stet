// A photograph as it's shown and saved.
import browser
import ../rules/courtyard { Courtyard }
import ../rules/design { Design }
import ../rules/grid { cell_count, columns, rows }
import ../rules/photo { Photo, Shot }
import ../rules/subject { Subject }
import ./pen { Pen, new_layer, pen_for }
import ./scene { Scene }

// The chalk is too faint to see from the balcony, so a print has only the water.
pub fn draw_print(pen: Pen, courtyard: Courtyard, shot: Shot, scale: F64) {
  Scene(courtyard, scale, has_chalk: false).draw(pen, shot.photo, shot.seconds())
}

// Colors each cell by how it was scored. The print's legend has the same colors.
pub fn draw_marking(pen: Pen, photo: Photo, design: Design) {
  cells = new_layer(1.0 / grid.cell_size)
  image = cells.create_image_data(columns, rows)
  image.data.update((edit pixels) => {
    for cell in 0..cell_count {
      for channel, level in color_of(design.covers[cell], photo.darkness[cell] > 0) {
        pixels[cell * 4 + channel] = level
      }
    }
  })

  cells.put_image_data(image, 0, 0)
  pen.image_smoothing_enabled = false
  pen.draw_image(cells.canvas, 0, 0, grid.width, grid.height)
}

table color_of(is_in_design: Bool, is_wet: Bool) -> [u8; 4] {
  true  | true  => [31, 110, 160, 255]
  true  | false => [255, 255, 255, 255]
  false | true  => [224, 70, 36, 255]
  false | false => [34, 48, 63, 60]
}

const file_scale = 1.5
const border = 28.0
const caption_height = 84.0

// A caption that's wider than this is squeezed, so that it stays clear of the game's name.
const caption_width = 630.0

fn caption(subject: Subject, shot: Shot) -> Text {
  tally = shot.photo.tally(subject.design())

  // These marks keep a name that's written from right to left from taking the score with it.
  title = if subject is :own(own) { "\u{2068}{own.name}\u{2069}" } else { subject.title() }
  "{title}: {tally.written_score()} of {tally.design_size.with_commas()}"
}

// The print on a white card, with a caption under it.
pub fn mounted(subject: Subject, shot: Shot) -> HTMLCanvasElement {
  // A test can see that there's writing, but can't read it.
  claim write(text: caption(subject, shot)) called

  picture = new_layer(file_scale)
  draw_print(picture, subject.courtyard(), shot, file_scale)
  (width, height) = (grid.width + 2.0 * border, grid.height + border + caption_height)
  card = pen_for(document.create_element("canvas"), file_scale, width: width, height: height)
  card.fill_style = "#fffdf7"
  card.fill_rect(0, 0, width, height)
  card.draw_image(picture.canvas, border, border, grid.width, grid.height)
  write(card, caption(subject, shot), border, height - 34.0)
  card.text_align = :right
  write(card, "Before the Courtyard Dries", width - border, height - 34.0)
  card.canvas
}

fn write(card: Pen, text: Str, x: F64, y: F64) {
  card.fill_style = "#22303f"
  card.font = "italic 26px Palatino, Georgia, serif"
  card.fill_text(text, x, y, max_width: caption_width)
}
