import icons { Icon }
import widgets/shortcuts
import ../commands
import ./heading { DialogHeading }
import ./modal { Modal }

pub view HelpDialog() {
  <Modal class="help light" aria-label="How to play">
    <DialogHeading title="How to play">
      "Fill the chalk outline with water, so that your first stroke is still wet when you finish the last."
    </DialogHeading>
    <ul class="lessons">
      <li>
        <Icon name={icons.brush}/>
        <p>
          <strong>"Hold and drag to paint."</strong>
          " The bristles trail behind, and cut inside every turn."
        </p>
      </li>
      <li>
        <Icon name={icons.droplet}/>
        <p>
          <strong>"Slow strokes are wetter,"</strong>
          " and empty the brush sooner. Carry it to the bucket to fill it."
        </p>
      </li>
      <li>
        <Icon name={icons.sun}/>
        <p><strong>"Sunny stones dry first,"</strong> " so begin in the shade."</p>
      </li>
      <li>
        <Icon name={icons.camera}/>
        <p>
          <strong>"Take the photograph when you like."</strong>
          " Each wet cell in the design scores one, and each outside it costs one."
        </p>
      </li>
      <li>
        <Icon name={icons.pencil}/>
        <p>
          <strong>"Chalk your own design"</strong>
          " with up to 40 strokes, by dragging, tapping or the painting keys. Name it, and press “Paint it”. The album keeps twelve, whose stars don't count toward the 24. To rename one or change its strokes, press “Touch up” on its page. If it has a photograph, new cells get a page of their own."
        </p>
      </li>
      <li>
        <Icon name={icons.link}/>
        <p>
          <strong>"Send it to a friend"</strong>
          " with “Copy link”, in the album or beside its photograph. Opening the link begins a round, and keeps the design."
        </p>
      </li>
    </ul>
    <div class="keys">
      <dl class="shortcuts">
        <div><dt>"Move the brush"</dt><dd><kbd>"Arrows"</kbd> " or " <kbd>"WASD"</kbd></dd></div>
        <div><dt>"Press it down"</dt><dd>"hold " <kbd>"Space"</kbd></dd></div>
        <div><dt>"Go slowly"</dt><dd>"hold " <kbd>"Shift"</kbd></dd></div>
      </dl>
      <shortcuts.Sheet commands={commands.all}/>
    </div>
  </Modal>
}
