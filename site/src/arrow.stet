import ./swing { Side }

// An arrow for a drawing, around the origin, in the color of the text there.
pub view Arrow(side: Side) {
  <path
    class="arrow"
    d={
      if side == :right {
        "M -11 0 H 11 M 4 -7 L 11 0 L 4 7"
      } else {
        "M 11 0 H -11 M -4 -7 L -11 0 L -4 7"
      }
    }
    fill="none"
    stroke="currentColor"
    stroke-width="3.5"
    stroke-linecap="round"
    stroke-linejoin="round"
  />
}
