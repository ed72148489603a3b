import icons { Icon }
import ./scores { Stars }

pub view StarRow(stars: Stars) {
  <span class="stars" role="img" aria-label="{stars} of 3 stars">
    for n in 1..=3 {
      <span class.earned={n <= stars}><Icon name={icons.star}/></span>
    }
  </span>
}
