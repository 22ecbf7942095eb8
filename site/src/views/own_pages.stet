// The album's pages for the player's own designs.
import icons { Icon }
import widgets/dialog
import ../designing
import ../game
import ../rules/folio { Page, most_designs }
import ../rules/own_design { OwnDesign }
import ../saved_designs
import ./copy_link { CopyLink }
import ./picker { Sketch }
import ./print { Print, SaveButton }
import ./stars { Stars }

pub view MyDesigns() {
  live pages = saved_designs.folio.pages.reversed()

  <section id="my-designs" class="my-designs" aria-label="My designs" tabindex="-1">
    <h3>"My designs"</h3>
    if @pages.is_empty() {
      <p>
        "Up to {most_designs} designs that you chalk, or that friends send you, will be kept here."
      </p>
    } else {
      <ul>
        for number, page in @pages key page.own { <OwnLeaf page={page} is_newest={number == 0}/> }
      </ul>
    }
  </section>
}

pub view MyDesignsButton() {
  <button class="small" on.click={turn_to_my_designs()}>
    <Icon name={icons.arrow_down}/>"My designs"
  </button>
}

// In a window that's too short for it all, the newest page's buttons come before the heading.
fn turn_to_my_designs() {
  Window.focus("my-designs")
  Window.scroll_to("my-designs")
  Window.scroll_into_view("newest-buttons")
}

view OwnLeaf(page: Page, is_newest: Bool) {
  own = page.own

  <li class="print">
    if page.best is some(shot) {
      <Print subject={:own(own)} shot={shot} scale={0.5}/>
    } else {
      <span class="blank"><Sketch subject={:own(own)}/></span>
    }
    <div class="caption">
      <bdi class="title">{own.name}</bdi>
      if page.best is some(shot) {
        tally = shot.photo.tally(own.design())
        <span class="best">{tally.written_score()}</span>
        <Stars count={tally.stars()}/>
        <SaveButton subject={:own(own)} shot={shot}/>
      }
    </div>
    <div id={if is_newest { "newest-buttons" } else { none }} class="page-buttons">
      <PaintOwnButton own={own}/>
      <TouchUpButton own={own}/>
      <CopyLink own={own} class="ghost small" aria-label="Copy link to {own.name}"/>
      <button class="ghost small" aria-label="Delete {own.name}" on.click={ask_to_delete(own)}>
        "Delete"
      </button>
    </div>
  </li>
}

view PaintOwnButton(own: OwnDesign) {
  <button class="small" aria-label="Paint {own.name}" on.click={game.go_to(:own(own))}>
    <Icon name={icons.brush}/>"Paint"
  </button>
}

view TouchUpButton(own: OwnDesign) {
  <button class="small" aria-label="Touch up {own.name}" on.click={designing.touch_up(own)}>
    <Icon name={icons.pencil}/>"Touch up"
  </button>
}

action ask_to_delete(own: OwnDesign) {
  skip if running

  question = "Delete “{own.name}”?"
  detail = "The design and its photograph will leave your album."
  if await dialog.confirm(question, detail: detail, accept: "Delete", is_destructive: true) {
    saved_designs.delete(own)
  }
}
