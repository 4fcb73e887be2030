<svg xmlns="http://www.w3.org/2000/svg" xmlns:xlink="http://www.w3.org/1999/xlink" width="544" height="544" viewBox="-85 -85 170 170">
  <!-- The spokes are few and fat, so that they survive the blur. -->
  <g fill="#f2c14e">
    <path id="spokes" d="M-4.5-62h9l2 62l-2 62h-9l-2-62z"/>
    <use xlink:href="#spokes" transform="rotate(45)"/>
    <use xlink:href="#spokes" transform="rotate(90)"/>
    <use xlink:href="#spokes" transform="rotate(135)"/>
  </g>
  <g fill="none">
    <circle r="75" stroke="#201c1a" stroke-width="20"/>
    <circle r="68.5" stroke="#ece4d0" stroke-width="5"/>
    <circle r="62.5" stroke="#b5301f" stroke-width="7"/>
  </g>
  <circle r="20" fill="#b5301f"/>
  <circle r="9" fill="#201c1a"/>
</svg>
