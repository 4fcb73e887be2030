<svg xmlns="http://www.w3.org/2000/svg" xmlns:xlink="http://www.w3.org/1999/xlink" width="1152" height="768" viewBox="0 0 360 240">
  <defs>
    <g id="poplar">
      <path d="M0 0v-14" stroke="#5a4630" stroke-width="2.5"/>
      <path d="M0-10q-20-20 0-74q20 54 0 74z" fill="#5d8a58"/>
    </g>
    <g id="pole">
      <path d="M0 196v-176" stroke="#ece4d0" stroke-width="5"/>
      <path d="M0 196v-176" stroke="#27394a" stroke-width="5" stroke-dasharray="16"/>
      <circle cy="18" r="4" fill="#e0b552"/>
    </g>
    <path id="pennant" d="M-7 0h14l-7 14z"/>
  </defs>

  <rect width="360" height="240" fill="#78aac8"/>
  <path d="M0 176v-22q60-22 130-6t230-10v38z" fill="#8fb08e"/>
  <rect y="170" width="360" height="28" fill="#7fa05c"/>
  <use xlink:href="#poplar" x="10" y="176"/>
  <use xlink:href="#poplar" transform="translate(56 174) scale(.7)"/>
  <use xlink:href="#poplar" transform="translate(306 174) scale(.75)"/>
  <use xlink:href="#poplar" x="352" y="176"/>

  <!-- The poles and the fence stand still, and give the eye an upright to judge the wheel by. -->
  <path d="M0 181h360M0 190h360" stroke="#ece4d0" stroke-width="1.6"/>
  <path d="M5 186.5h360" stroke="#ece4d0" stroke-width="19" stroke-dasharray="2.5 12.5"/>
  <path d="M30 22q150 22 300 0" fill="none" stroke="#27394a" stroke-width=".8"/>
  <g fill="#c2412f">
    <use xlink:href="#pennant" transform="translate(60 26) rotate(7)"/>
    <use xlink:href="#pennant" transform="translate(120 31.3) rotate(3)"/>
    <use xlink:href="#pennant" transform="translate(180 33)"/>
    <use xlink:href="#pennant" transform="translate(240 31.3) rotate(-3)"/>
    <use xlink:href="#pennant" transform="translate(300 26) rotate(-7)"/>
  </g>
  <g fill="#ece4d0">
    <use xlink:href="#pennant" transform="translate(90 29) rotate(5)"/>
    <use xlink:href="#pennant" transform="translate(150 32.6) rotate(2)"/>
    <use xlink:href="#pennant" transform="translate(210 32.6) rotate(-2)"/>
    <use xlink:href="#pennant" transform="translate(270 29) rotate(-5)"/>
  </g>
  <use xlink:href="#pole" x="30"/>
  <use xlink:href="#pole" x="330"/>

  <rect y="196" width="360" height="44" fill="#cdb486"/>
  <path d="M0 205h70m40 2h90m60-3h80M30 230h90m70 3h60m40-4h70" stroke="#b99f72" stroke-width="1.5"/>
</svg>
