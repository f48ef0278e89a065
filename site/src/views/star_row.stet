// Three stars, with those that have been won lit.
import ../rules/score { Goal, Stars }

pub view StarRow(stars: Stars) {
  <span class="stars" role="img" aria-label="{stars} of {Goal.all.size} stars">
    for star in 0..Goal.all.size { <span class.earned={star < stars}>"★"</span> }
  </span>
}
