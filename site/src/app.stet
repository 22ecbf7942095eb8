import browser
import ./drawing/pen { pen_for }
import ./drawing/scene { Scene }
import ./rules/places { Place }
import ./rules/round { Round }

fn draw(canvas: HTMLCanvasElement) {
  round = Round(Place.circle.courtyard())
  Scene(round.courtyard, 1.0).draw(pen_for(canvas, 1.0), round)
}

view Page() {
  <main>
    <canvas role="img" aria-label="The courtyard" on.mount={draw(element)}></canvas>
  </main>
}
