import icons { Icon }
import ../rules/photo { star_percents }

pub view Stars(count: Int) {
  <span class="stars" role="img" aria-label="{count} of {star_percents.size} stars">
    for star in 0..star_percents.size {
      <span class.earned={star < count}><Icon name={icons.star}/></span>
    }
  </span>
}
