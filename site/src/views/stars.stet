pub view Star(is_earned: Bool) {
  <svg class="star" class.earned={is_earned} viewBox="0 0 24 24" aria-hidden="true">
    <path d="M12 2.5l2.9 6.1 6.6.9-4.8 4.6 1.2 6.6-5.9-3.2-5.9 3.2 1.2-6.6-4.8-4.6 6.6-.9z"/>
  </svg>
}

pub view StarRow(stars: Int) {
  <span class="stars" role="img" aria-label="{stars} of 3 stars">
    for number in 1..=3 { <Star is_earned={number <= stars}/> }
  </span>
}
