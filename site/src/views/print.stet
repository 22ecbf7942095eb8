// The photograph that has just been taken, and what it scored.
import browser
import icons { Icon }
import unicode
import ../drawing/pen { pen_for }
import ../drawing/print { draw_marking, draw_print, mounted }
import ../game
import ../overlay
import ../rules/photo { Shot, Tally, star_percents }
import ../rules/standing { Standing, standing_of }
import ../rules/subject { Subject }
import ../saved_album
import ../saved_designs
import ./copy_link { CopyLink }
import ./modal { Modal }
import ./notice { NotKept }
import ./stars { Stars }

pub view PrintDialog(subject: Subject, shot: Shot) {
  var is_marked = false
  live tally = shot.photo.tally(subject.design())
  live standing = standing_of(shot, subject.design(), best_of(subject))

  // The button that takes the focus may be below the fold, and the browser scrolls to it.
  task show_picture { Window.scroll("photograph", 0, 0) }

  <Modal id="photograph" class="developed light" aria-label="Your photograph">
    <figure class="print">
      <Print subject={subject} shot={shot} is_marked={@is_marked} scale={1.5}/>
      <figcaption>
        match subject {
          :given(place) => "{place.title}, {place.hour}"
          :own(own) => <bdi>{own.name}</bdi>
        }
      </figcaption>
    </figure>
    <div class="result">
      <div class="row">
        <Stars count={@tally.stars()}/>
        if @standing == :kept { <span class="badge primary">"Your best here"</span> }
      </div>
      if @standing == :missing {
        <p class="notice" role="alert">"This photograph isn't in your album."</p>
      }
      <h2>{verdict(@tally, @standing)}</h2>
      <Reckoning tally={@tally} is_marked={@is_marked}/>
      <p class="next-star">{next_star(@tally)}</p>
      <NotKept/>
      <label>
        <input type="checkbox" role="switch" checked={edit @is_marked}/>
        "Show how it was scored"
      </label>
      <Choices subject={subject} has_star={@tally.stars() > 0} on.save={save(subject, shot)}/>
    </div>
  </Modal>
}

table best_of(subject: Subject) -> Shot? {
  :given(place) => saved_album.album.best.get(place)
  :own(own)     => saved_designs.folio.best_of(own)
}

pub view Print(subject: Subject, shot: Shot, scale: F64, is_marked: Bool = false) {
  <canvas
    key={(is_marked, copy shot)}
    role="img"
    aria-label="{subject.title()}, painted in water and seen from the balcony"
    on.mount={
      pen = pen_for(element, scale)
      courtyard = subject.courtyard()
      draw_print(pen, courtyard, shot, scale)
      if is_marked { draw_marking(pen, shot.photo, courtyard.design) }
    }
  ></canvas>
}

view Reckoning(tally: Tally, is_marked: Bool) {
  <dl class="reckoning" class.marked={is_marked}>
    <div class="hits"><dt>"Wet in the design"</dt><dd>{tally.hits.with_commas()}</dd></div>
    <div class="spills"><dt>"Wet outside it"</dt><dd>"− {tally.spills.with_commas()}"</dd></div>
    <div class="final"><dt>"Score"</dt><dd>{tally.written_score()}</dd></div>
    <div class="missed">
      <dt>"Dry in the design"</dt>
      <dd>{(tally.design_size - tally.hits).with_commas()}</dd>
    </div>
  </dl>
}

// The main button leads on once there's a star, and otherwise to another try.
view Choices(subject: Subject, has_star: Bool, on.save) {
  following = if subject is :given(place) { place.next() } else { none }
  leads_on = has_star and following is not none

  <div class="choices" class.own={subject is :own(_)}>
    if following is some(next) {
      <button class.primary={leads_on} autofocus={leads_on} on.click={game.go_to(:given(next))}>
        "Next: {next.title}"<Icon name={icons.arrow_right}/>
      </button>
    }
    <button class.primary={not leads_on} autofocus={not leads_on} on.click={game.start_over()}>
      "Try again"
    </button>
    <button on.click={overlay.close()}>"Keep painting"</button>
    <button class="ghost" on.click={on.save()}>
      <Icon name={icons.download}/>"Save the picture"
    </button>
    if subject is :own(own) { <CopyLink own={own} class="ghost"/> }
  </div>
}

fn verdict(tally: Tally, standing: Standing) -> Str {
  match tally.stars() {
    0 if tally.hits + tally.spills == 0 => "Only dry stones"
    0 if tally.spills > tally.hits => "More puddle than picture"
    0 => "A trace of something"
    1 => "You can tell what it was"
    2 => "The neighbors come out to see"
    _ if standing == :kept => "Gone soon, and kept for good"
    else => "Gone soon, but well done"
  }
}

fn next_star(tally: Tally) -> Text {
  percent = star_percents.get(tally.stars()) else return "That's every star."
  "The next star is at {tally.score_for(percent).with_commas()}."
}

pub view SaveButton(subject: Subject, shot: Shot) {
  <button
    class="ghost icon small"
    aria-label="Save {subject.title()}"
    on.click={save(subject, shot)}
  >
    <Icon name={icons.download}/>
  </button>
}

action save(subject: Subject, shot: Shot) {
  skip if running for subject

  picture =
    await mounted(subject, shot).blob("image/png") else panic("the browser couldn't make a picture")
  Files.download(File([picture], "courtyard-{file_name(subject)}.png", type: "image/png"))
}

fn file_name(subject: Subject) -> Text {
  words = unicode.split_where(subject.title(), c => not unicode.is_word_char(c))
  name = words.filter(word => not word.is_empty()).join("-").lower_ascii()
  if name.is_empty() { "design" } else { name }
}
