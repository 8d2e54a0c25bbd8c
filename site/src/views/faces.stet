// The patrons differ in shape as well as in color: Sunny is a sun, and Misty is a teardrop.
import ../rules/jukebox { Patron }

// This goes inside an <svg>, and is about 60 across.
pub view Face(patron: Patron) {
  <g class="face {patron.name}">
    match patron {
      :sunny => {
        for degrees in [0, 30, 60] {
          <rect
            class="rays"
            x="-21"
            y="-21"
            width="42"
            height="42"
            rx="2"
            transform="rotate({degrees})"
          />
        }
        <circle class="skin" r="21"/>
        <path class="features" d="M-12 -4q4 -7 8 0M4 -4q4 -7 8 0"/>
        <path class="features open" d="M-9 4h18a9 9 0 0 1 -18 0z"/>
      }
      :misty => {
        <path class="skin" d="M0 -30C8 -18 23 -10 23 5a23 22 0 0 1 -46 0C-23 -10 -8 -18 0 -30z"/>
        <path class="features" d="M-13 1q5 4 9 -2M13 1q-5 4 -9 -2M-7 16q7 -8 14 0"/>
      }
    }
  </g>
}

pub view Portrait(patron: Patron) {
  <svg class="portrait" viewBox="-31 -31 62 62" aria-hidden="true"><Face patron={patron}/></svg>
}
