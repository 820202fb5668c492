import ../rules/friends { Reach }

// What the colors of the trails mean.
pub view Legend() {
  <p class="legend">
    for reach in Reach.all { <span class={reach.name}>"{reach.name} "</span> }
  </p>
}
