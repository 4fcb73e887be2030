<svg xmlns="http://www.w3.org/2000/svg" xmlns:xlink="http://www.w3.org/1999/xlink" width="1152" height="768" viewBox="0 0 360 240">
  <defs>
    <path id="cloud" d="M0 0h74a9 9 0 0 0-11-10a14 14 0 0 0-25-7a11 11 0 0 0-19 6a11 11 0 0 0-19 11z"/>
    <path id="gull" d="M-7 0q4-4 7 1q3-5 7-1" fill="none" stroke="#27394a" stroke-width="1.1" stroke-linecap="round"/>
    <clipPath id="tower"><path d="M249 168l7-108h22l7 108z"/></clipPath>
  </defs>

  <!-- The sky is one flat color, so that any shading in a print is the shutter's doing. -->
  <rect width="360" height="240" fill="#78aac8"/>
  <g fill="#e4e2d6">
    <use xlink:href="#cloud" transform="translate(34 62) scale(1.15)"/>
    <use xlink:href="#cloud" transform="translate(158 104) scale(.7)"/>
    <use xlink:href="#cloud" transform="translate(296 96) scale(.75)"/>
  </g>
  <use xlink:href="#gull" transform="translate(168 40) rotate(-8)"/>
  <use xlink:href="#gull" transform="translate(190 54) scale(.75)"/>
  <use xlink:href="#gull" transform="translate(318 30) rotate(10) scale(.85)"/>

  <!-- The far shore and the sea. -->
  <path d="M0 164v-14q22-15 44-7t44-1t46 9t58 13z" fill="#5f8ca0"/>
  <path d="M0 164v-5q30-9 62-3t60 8z" fill="#4d7a86"/>
  <rect y="163" width="360" height="77" fill="#2f7089"/>
  <rect y="186" width="360" height="54" fill="#29657f"/>
  <rect y="212" width="360" height="28" fill="#235974"/>
  <path d="M14 172h26m110-2h34m-162 22h20m112-6h30m-160 36h38m100-14h26m-58 22h44m-108 3h16" stroke="#8dbccb" stroke-width="1.2" stroke-linecap="round"/>

  <!-- The sailing boat. -->
  <path d="M72 208h60m-50 5h42m-32 5h22" stroke="#c9d3cd" stroke-width="1.6" stroke-linecap="round" opacity=".6"/>
  <path d="M103 108v84" stroke="#3b2b24" stroke-width="1.6"/>
  <path d="M101 112q-12 40-36 74h36z" fill="#ece4d0"/>
  <path d="M105.5 120q26 30 31 66h-31z" fill="#d98a3d"/>
  <path d="M103 107l-11 3l11 3z" fill="#c2412f"/>
  <path d="M62 190h80q-6 11-17 14h-52q-8-4-11-14z" fill="#8f2f26"/>
  <path d="M62 190h80l-2 3h-77z" fill="#ece4d0"/>

  <!-- The headland and the lighthouse. -->
  <path d="M192 240l12-26l13-5l8-22l14-18l121-8v79z" fill="#6b5a4c"/>
  <path d="M225 187l16 6l-6 22l18 25h-61l12-26l13-5zM290 196l26-8l10 24l-14 28h-30l12-22z" fill="#54463d"/>
  <path d="M230 180q6-15 28-16l102-8v26q-34 8-62 1t-68-3z" fill="#6f9450"/>
  <path d="M184 239q10-8 14-15q4-9 10-12" fill="none" stroke="#dfe6df" stroke-width="2.4" stroke-linecap="round"/>
  <path d="M284 168v-22h44v22z" fill="#e4dcc8"/>
  <path d="M280 147l9-13h34l9 13z" fill="#9c3a2c"/>
  <path d="M314 134v-7h5v7zM295 152h7v8h-7zM311 152h7v8h-7z" fill="#3a4650"/>
  <g clip-path="url(#tower)">
    <rect x="245" y="58" width="44" height="112" fill="#ece4d0"/>
    <path d="M245 80h44v21h-44zM245 123h44v22h-44z" fill="#c2412f"/>
    <path d="M272 58h20v112h-17z" fill="#27394a" opacity=".16"/>
  </g>
  <path d="M263 168v-10a4 4 0 0 1 8 0v10zM265 108h4v7h-4zM265 67h4v6h-4z" fill="#3a4650"/>
  <rect x="259" y="41" width="16" height="16" fill="#f0cd62"/>
  <path d="M259 41v16m5.3-16v16m5.4-16v16m5.3-16v16M253 51h28m-28 0v6m28-6v6M267 30v-6" fill="none" stroke="#27394a" stroke-width="1.1"/>
  <path d="M251 57h32l-4 5h-24zM256 42q11-22 22 0z" fill="#27394a"/>
</svg>
