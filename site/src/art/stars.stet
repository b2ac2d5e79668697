import icons { Icon }

// Three stars, of which some are filled in.
pub view Stars(earned: Int) {
  <span class="stars" role="img" aria-label="{earned} of 3 stars">
    for i in 0..3 {
      <span class.is-earned={i < earned}><Icon name={icons.star}/></span>
    }
  </span>
}
