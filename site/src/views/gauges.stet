// The figures that change while someone paints.
import icons { Icon }
import ../game
import ../rules/brush { running_low }
import ../rules/drying { seconds_to_dry }
import ../rules/photo { Tally, star_percents }

// A steady stroke leaves about this much water in a cell.
const steady_mark = 90_000

pub view Score(tally: Tally) {
  share = F64(max(0, tally.score())) / F64(tally.design_size)

  <section class="score" aria-label="Score">
    <p class="total">
      <strong>{tally.written_score()}</strong>
      " of {tally.design_size.with_commas()}"
    </p>
    <div class="bar starred">
      <div class="level" style.width="{share * 100.0}%"></div>
      for star, percent in star_percents key star {
        <span class="goal" class.earned={star < tally.stars()} style.left="{percent}%">
          <Icon name={icons.star}/>
        </span>
      }
    </div>
    <p class="sum">
      "{tally.hits.with_commas()} wet in the design − {tally.spills.with_commas()} outside"
    </p>
  </section>
}

pub view Conditions() {
  live fullness = game.round.fullness()
  live milliliters = game.round.reservoir.milliliters()
  live sun = game.round.sun_under_brush()

  <dl class="conditions">
    <div class="water" class.low={@fullness < running_low}>
      <dt><Icon name={icons.droplet}/>"Brush"</dt>
      <dd>
        if @milliliters == 0 { "Dry. Dip it in the bucket." } else { "{@milliliters} ml" }
      </dd>
      <dd class="bar"><div class="level" style.width="{@fullness * 100.0}%"></div></dd>
    </div>
    <div class="sun">
      <dt><Icon name={icons.sun}/>"This stone"</dt>
      <dd>"dries in about {seconds_to_dry(steady_mark, @sun)} s"</dd>
      <dd class="bar"><div class="level" style.width="{@sun}%"></div></dd>
    </div>
  </dl>
}
