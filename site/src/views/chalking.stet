// What the panel has while the player is chalking.
import icons { Icon }
import ../designing
import ../draft
import ../game
import ../rules/chalking { Chalking, most_strokes, most_units }
import ../rules/own_design { fewest_cells }

pub view ChalkingPanel(chalking: Chalking) {
  live cells = designing.own_cells?.count(is_covered => is_covered) else 0

  <hgroup class="place">
    <h2>
      if draft.original is none { "Chalk your own" } else { "Touch up your design" }
    </h2>
    <p>"Draw in {game.subject.place().title}'s courtyard, in the order that you'd paint."</p>
  </hgroup>
  <section class="score" aria-label="Size">
    <p class="total"><strong>{@cells.with_commas()}</strong> " cells"</p>
    <p id="shortfall" class="shortfall" role="status">
      if @cells < fewest_cells { "Chalk at least {fewest_cells} cells." }
    </p>
  </section>
  <Supply chalking={chalking}/>
  <NameField/>
  <div class="actions">
    <PaintButton can_paint={@cells >= fewest_cells}/>
    <button disabled={chalking.strokes.is_empty()} on.click={draft.undo()}>
      <Icon name={icons.undo_2}/>"Undo"
    </button>
    <CancelButton/>
  </div>
}

view Supply(chalking: Chalking) {
  (units, strokes) = (chalking.units_left(), most_strokes - chalking.strokes.size)

  <dl class="conditions supply">
    <div class="chalk" class.low={units == 0 or strokes == 0}>
      <dt><Icon name={icons.pencil}/>"Chalk left"</dt>
      <dd>"{units.with_noun("unit", "units")}, {strokes.with_noun("stroke", "strokes")}"</dd>
      <dd class="bar">
        <div class="level" style.width="{F64(units * 100) / F64(most_units)}%"></div>
      </dd>
    </div>
  </dl>
}

// A press here is kept from the page, which would leave the focus with the courtyard.
view NameField() {
  <label class="name" on.mousedown={event.stop_propagation()}>
    "Name"
    <input
      dir="auto"
      autocomplete="off"
      placeholder="My design"
      value={draft.name}
      on.input={draft.rename(value)}
    />
  </label>
}

view PaintButton(can_paint: Bool) {
  <button
    class="primary whole-row"
    aria-describedby="shortfall"
    disabled={not can_paint}
    on.click={await designing.paint_draft()}
  >
    <Icon name={icons.brush}/>"Paint it"
  </button>
}

view CancelButton() {
  <button on.click={game.go_to(game.subject)}><Icon name={icons.x}/>"Cancel"</button>
}
