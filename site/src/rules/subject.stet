// What there is to paint: a courtyard's own design, or one that a player has chalked there.
import ./brush { running_low }
import ./courtyard { Courtyard }
import ./design { Design, Stroke }
import ./gardener { Gardener }
import ./own_design { OwnDesign }
import ./places { Place }

pub type Subject = given(Place) | own(OwnDesign)

pub table Subject.place(self) -> Place {
  :given(place) => place
  :own(own)     => own.place
}

pub table Subject.title(self) -> Text {
  :given(place) => place.title
  :own(own)     => own.name
}

pub table Subject.design(self) -> Design {
  :given(place) => place.design()
  :own(own)     => own.design()
}

pub table Subject.strokes(self) -> List<Stroke> {
  :given(place) => place.strokes()
  :own(own)     => own.design().strokes
}

pub fn Subject.courtyard(self) -> Courtyard {
  claim identical(result.design, @design()) and identical(result.bucket, @place().bucket)

  @place().courtyard_with(@design())
}

// The given designs' strokes are each made to fit a brushful, and a player's may be any length.
pub fn Subject.gardener(self) -> Gardener {
  Gardener(@strokes(), reserve: if self is :own(_) { running_low } else { 0.0 })
}
