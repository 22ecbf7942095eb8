import browser
import icons { Icon }
import widgets/toasts
import ../rules/own_design { OwnDesign }
import ../sharing { Copier }

// Copies a design's link, or shows it if the browser won't.
pub view CopyLink(own: OwnDesign, ...button) {
  var refused_link: Text? = none

  action copy_link() {
    skip if running

    link = sharing.link_to(own)
    is_copied = (await Copier.write(link)) is :copied
    @refused_link = if is_copied { none } else { link }
    if is_copied { toasts.show("Link copied.", duration: 3s) }
  }

  <button ... on.click={copy_link()}><Icon name={icons.link}/>"Copy link"</button>
  if @refused_link is some(link) {
    <label class="shown-link">
      "This browser wouldn't copy it. Here's the link:"
      <input readonly autofocus value={link} on.mount={element.select()}/>
    </label>
  }
}
