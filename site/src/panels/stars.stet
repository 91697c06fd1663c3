// Three stars, of which some are earned.
pub view Stars(count: Int) {
  <span class="stars" role="img" aria-label={count.with_noun("star", "stars")}>
    for n in 0..3 { <span class.earned={n < count}>"★"</span> }
  </span>
}
