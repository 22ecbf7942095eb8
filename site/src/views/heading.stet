import icons { Icon }
import ../overlay

// A dialog's heading, and the button that closes it.
pub view DialogHeading(title: Str, children: view()) {
  <header>
    <hgroup><h2>{title}</h2><p>children()</p></hgroup>
    <button class="ghost icon" aria-label="Close" on.click={overlay.close()}>
      <Icon name={icons.x}/>
    </button>
  </header>
}
