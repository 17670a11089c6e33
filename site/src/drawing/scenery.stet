// The decoration round the list of rings. Both drawings are as wide as that list, and the pylon's
// tube is centered 44 units from their left edge.

// The top of the pylon, with a cabin of the red line.
pub view Head() {
  <svg class="head" viewBox="0 0 248 112" aria-hidden="true">
    <path class="cable" d="M0,30 L44,19 L84,19 Q170,36 248,38"/>
    <path class="steel" d="M32,112 L35,44 H53 L56,112 Z M12,36 H92 L53,50 H35 Z"/>
    <path class="frame" d="M14,30 H90 M30,36 V30 M74,36 V30"/>
    for wheel in 0..6 { <circle class="wheel" cx={22 + 12 * wheel} cy="25" r="5"/> }
    <g transform="translate(178 34)">
      <path class="frame" d="M-7,-1 L7,1 M0,0 q-9,10 0,22"/>
      <path class="cabin" d="M-16,22 h32 q8,2 8,22 q0,20 -8,24 h-32 q-8,-4 -8,-24 q0,-20 8,-22 z"/>
      <path class="window" d="M-19,29 h11 v19 h-13 z M-6,29 h12 v19 h-12 z M8,29 h11 l2,19 h-13 z"/>
    </g>
  </svg>
}

// Illimani, above the brick houses that climb the side of the valley.
pub view Valley() {
  <svg class="valley" viewBox="0 0 248 150" aria-hidden="true">
    <path
      class="mountain"
      d="M0,96 L62,66 L112,24 L128,32 L152,10 L176,28 L196,18 L248,58 V150 H0 Z"
    />
    <path
      class="snow"
      d="M91,42 L112,24 L128,32 L152,10 L176,28 L196,18 L226,41 L206,37 L194,50 L176,41 L160,54 L146,40 L128,52 L114,41 Z"
    />
    <path class="slope" d="M0,104 Q110,100 248,70 V150 H0 Z"/>
    for house in 0..48 {
      (row, column) = (house / 16, house % 16)
      x = column * 16 + row * 7 - 8
      y = 98 + row * 13 - column * 2 + house * 7 % 5
      <rect class="house" data-paint={house * 5 % 7} x={x} y={y} width="13" height="15"/>
      <rect class="door" x={x + 3} y={y + 3} width="3" height="3"/>
    }
    <path class="ground" d="M0,138 Q120,136 248,112 V150 H0 Z"/>
    <path class="steel" d="M32,0 H56 V128 H32 Z"/>
    <path class="footing" d="M22,126 H66 L72,150 H16 Z"/>
  </svg>
}
