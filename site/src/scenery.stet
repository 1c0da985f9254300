// The desert at dusk, above the nest.
pub view Scenery() {
  <svg viewBox="0 0 2400 96" preserveAspectRatio="xMidYMax slice" aria-hidden="true">
    <circle cx="1290" cy="72" r="30" fill="#ffd98a"/>
    <path
      fill="#7a3848"
      d="M0 96V74h180l24-20h120l30 22h420l26-8h150l20-22h74l12 14h40l22 16h250l22-26h60l26 24h380l28-18h150l24 20h352v20Z"
    />
    <g fill="none" stroke="#3a2318" stroke-linecap="round" stroke-linejoin="round">
      for x in [380, 1075, 1420, 2050] {
        <g transform="translate({x} 86)">
          <path stroke-width="8" d="M0 0V-46"/>
          <path stroke-width="5.5" d="M0-16h-11v-15M0-24h11v-14"/>
        </g>
      }
    </g>
    <path
      fill="#3a2318"
      d="M0 97V84q300-8 600 0t520-1q40-2 62-20l10 4 10-4q22 18 62 20q280 6 560 0t576 2v12Z"
    />
  </svg>
}
