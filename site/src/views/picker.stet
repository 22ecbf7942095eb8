// A button for each courtyard, with a sketch of its design.
import ../draft
import ../game
import ../rules/design { Stroke, half_width, reach }
import ../rules/grid { units_across, units_down }
import ../rules/places { Place }
import ../rules/subject { Subject }
import ../saved_album
import ./stars { Stars }

pub view Picker() {
  <nav class="picker" aria-label="Courtyards">
    for place in Place.all {
      <button
        class="plain"
        aria-label={place.title}
        aria-pressed={game.subject == :given(place) and not draft.is_open}
        on.click={game.go_to(:given(place))}
      >
        <Sketch subject={:given(place)}/>
        <Stars count={saved_album.stars_at(place)}/>
      </button>
    }
  </nav>
}

// A player's stroke may run along the ground's edge, and reach past it.
const whole_ground = "{-reach} {-reach} {units_across + 2 * reach} {units_down + 2 * reach}"

pub view Sketch(subject: Subject) {
  frame = if subject is :own(_) { whole_ground } else { "100 20 760 680" }

  <svg class="sketch" viewBox={frame} aria-hidden="true" stroke-width={half_width * 2.0}>
    for number, stroke in subject.strokes() key number { <polyline points={points_of(stroke)}/> }
  </svg>
}

fn points_of(stroke: Stroke) -> Text {
  stroke.points.map(point => "{point.x.to_fixed(0)},{point.y.to_fixed(0)}").join(" ")
}
