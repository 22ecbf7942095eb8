// A button for each courtyard, with a sketch of its design.
import ../draft
import ../game
import ../keepsakes
import ../rules/design { Stroke, half_width }
import ../rules/places { Place }
import ./stars { Stars }

pub view Picker() {
  <nav class="picker" aria-label="Courtyards">
    for place in Place.all {
      <button
        class="plain"
        aria-label={place.title}
        aria-pressed={game.subject == :given(place) and not draft.is_open}
        on.click={game.go_to(:given(place))}
      >
        <Sketch place={place}/>
        <Stars count={keepsakes.stars_at(place)}/>
      </button>
    }
  </nav>
}

pub view Sketch(place: Place) {
  <svg class="sketch" viewBox="100 20 760 680" aria-hidden="true" stroke-width={half_width * 2.0}>
    for number, stroke in place.strokes() key number { <polyline points={points_of(stroke)}/> }
  </svg>
}

fn points_of(stroke: Stroke) -> Text {
  stroke.points.map(point => "{point.x.to_fixed(0)},{point.y.to_fixed(0)}").join(" ")
}
