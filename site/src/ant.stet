// A honeypot ant, drawn about the origin to fit a chamber that's 100 units across.
import ./drops { Drops, full }

// The last step is the largest, so that a six stands out as a plug.
table belly_radius(drops: Drops) -> F64 {
  1    => 15.0
  2    => 18.0
  3    => 21.0
  4    => 24.5
  5    => 28.0
  else => 38.0
}

pub view Ant(drops: Drops) {
  radius = belly_radius(drops)

  <g class="ant" class.full={drops == full} transform="translate(0 9)">
    <g class="front" style.transform="translateY({-radius}px)">
      <Limbs/>
      <g transform="scale(-1 1)"><Limbs/></g>
      <ellipse cy="-5" rx="4.6" ry="7"/>
      <ellipse cy="-15" rx="6.8" ry="6"/>
      <circle class="eye" cx="-3.2" cy="-16" r="1.4"/>
      <circle class="eye" cx="3.2" cy="-16" r="1.4"/>
    </g>
    <g class="belly" style.transform="scale({radius / 20.0})">
      <circle r="20"/>
      <path class="plates" d="M-6-18.6Q0-15.5 6-18.6M-7 15.2Q0 18.4 7 15.2"/>
      <path class="shine" d="M-15.5-4A16 16 0 0 1-9.5-13"/>
    </g>
    <text dy="0.35em" font-size={14.0 + 0.66 * radius}>"{drops}"</text>
  </g>
}

// One side's feeler and three legs.
view Limbs() {
  <path class="limbs" d="M2-19 5-25 11-26M3-8 12-13 17-19M3-6 15-8 23-4M3-3 14-1 20 7"/>
}

// Every ant on the page is filled from these, so they're drawn once.
pub view NectarGradients() {
  <svg class="gradients" aria-hidden="true">
    <radialGradient id="nectar" cx="0.42" cy="0.4" r="0.68">
      <stop offset="0" stop-color="#fff0b0"/>
      <stop offset="0.6" stop-color="#ffc845"/>
      <stop offset="1" stop-color="#dd8a14"/>
    </radialGradient>
    <radialGradient id="dark-nectar" cx="0.42" cy="0.4" r="0.68">
      <stop offset="0" stop-color="#ffc467"/>
      <stop offset="0.55" stop-color="#f58a1f"/>
      <stop offset="1" stop-color="#b4400e"/>
    </radialGradient>
  </svg>
}
