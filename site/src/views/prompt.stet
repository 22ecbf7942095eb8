// A few words over the courtyard, for someone who isn't painting yet, or is chalking.
import icons { Icon }
import ../designing
import ../draft
import ../game
import ../saved_designs

pub view Prompt() {
  if draft.chalking is some(chalking) {
    if chalking.strokes.is_empty() {
      <div class="prompt"><span>"Drag to chalk a line, or tap for a dot."</span></div>
    } else if designing.needs_own_page {
      <OwnPagePrompt/>
    }
  } else if game.is_watching and game.subject == :given(:circle) {
    // This one fits inside the circle, so the gardener paints round it.
    <div class="welcome">
      <h2>"Paint with water."<br/>"Beat the sun."</h2>
      <p>"Fill the outline, and photograph it while your first stroke is still wet."</p>
      <TakeBrush/>
    </div>
  } else if game.is_watching {
    <div class="prompt"><span>"The gardener is painting."</span><TakeBrush/></div>
  } else if not game.has_painted {
    <div class="prompt"><span>"Hold and drag along the chalk to paint."</span></div>
  }
}

// Here it's in view in any window, and moves no button when a stroke or "Undo" brings it.
view OwnPagePrompt() {
  <div class="prompt" role="alert">
    <span class="notice">
      if saved_designs.folio.is_full() {
        <span class="reason">"This needs a page of its own. "</span>
        "No room: delete a design first."
      } else {
        "This will get a page of its own."
        <span class="reason">" The old one keeps its photograph."</span>
      }
    </span>
  </div>
}

view TakeBrush() {
  <button class="primary" on.click={game.take_brush()}>
    <Icon name={icons.brush}/>"Take the brush"
  </button>
}
