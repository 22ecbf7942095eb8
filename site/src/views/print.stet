// The photograph that has just been taken, and what it scored.
import browser
import icons { Icon }
import ../drawing/pen { pen_for }
import ../drawing/print { draw_marking, draw_print, mounted }
import ../game
import ../rules/photo { Shot, Tally, star_percents }
import ../rules/places { Place }
import ./modal { Modal }
import ./stars { Stars }

pub view PrintDialog(place: Place, shot: Shot, is_best: Bool) {
  var is_marked = false
  live tally = shot.photo.tally(place.design())

  <Modal class="developed light" aria-label="Your photograph">
    <figure class="print">
      <Print place={place} shot={shot} is_marked={@is_marked} scale={1.5}/>
      <figcaption>"{place.title}, {place.hour}"</figcaption>
    </figure>
    <div class="result">
      <div class="row">
        <Stars count={@tally.stars()}/>
        if is_best { <span class="badge primary">"Your best here"</span> }
      </div>
      <h2>{verdict(@tally)}</h2>
      <Reckoning tally={@tally} is_marked={@is_marked}/>
      <p class="next-star">{next_star(@tally)}</p>
      <label>
        <input type="checkbox" role="switch" checked={edit @is_marked}/>
        "Show how it was scored"
      </label>
      <Choices place={place} has_star={@tally.stars() > 0} on.save={save(place, shot)}/>
    </div>
  </Modal>
}

pub view Print(place: Place, shot: Shot, scale: F64, is_marked: Bool = false) {
  <canvas
    key={(is_marked, copy shot)}
    role="img"
    aria-label="{place.title}, painted in water and seen from the balcony"
    on.mount={
      pen = pen_for(element, scale)
      courtyard = place.courtyard()
      draw_print(pen, courtyard, shot, scale)
      if is_marked { draw_marking(pen, shot.photo, courtyard.design) }
    }
  ></canvas>
}

view Reckoning(tally: Tally, is_marked: Bool) {
  <dl class="reckoning" class.marked={is_marked}>
    <div class="hits"><dt>"Wet in the design"</dt><dd>{tally.hits.with_commas()}</dd></div>
    <div class="spills"><dt>"Wet outside it"</dt><dd>"− {tally.spills.with_commas()}"</dd></div>
    <div class="final"><dt>"Score"</dt><dd>{tally.written_score()}</dd></div>
    <div class="missed">
      <dt>"Dry in the design"</dt>
      <dd>{(tally.design_size - tally.hits).with_commas()}</dd>
    </div>
  </dl>
}

// The main button leads on once there's a star, and otherwise to another try.
view Choices(place: Place, has_star: Bool, on.save) {
  leads_on = has_star and place.next() is not none

  <div class="choices">
    if place.next() is some(next) {
      <button class.primary={leads_on} autofocus={leads_on} on.click={game.go_to(next)}>
        "Next: {next.title}"<Icon name={icons.arrow_right}/>
      </button>
    }
    <button class.primary={not leads_on} autofocus={not leads_on} on.click={game.start_over()}>
      "Try again"
    </button>
    <button on.click={game.keep_painting()}>"Keep painting"</button>
    <button class="ghost" on.click={on.save()}>
      <Icon name={icons.download}/>"Save the picture"
    </button>
  </div>
}

fn verdict(tally: Tally) -> Str {
  match tally.stars() {
    0 if tally.hits + tally.spills == 0 => "Only dry stones"
    0 if tally.spills > tally.hits => "More puddle than picture"
    0 => "A trace of something"
    1 => "You can tell what it was"
    2 => "The neighbors come out to see"
    else => "Gone soon, and kept for good"
  }
}

fn next_star(tally: Tally) -> Text {
  percent = star_percents.get(tally.stars()) else return "That's every star."
  "The next star is at {tally.score_for(percent).with_commas()}."
}

pub action save(place: Place, shot: Shot) {
  skip if running for place

  picture =
    await mounted(place, shot).blob("image/png") else panic("the browser couldn't make a picture")
  Files.download(File([picture], "courtyard-{place.name}.png", type: "image/png"))
}
