<svg xmlns="http://www.w3.org/2000/svg" xmlns:xlink="http://www.w3.org/1999/xlink" width="1152" height="768" viewBox="0 0 360 240">
  <defs>
    <pattern id="paper" width="36" height="40" patternUnits="userSpaceOnUse">
      <path d="M18 0v40" stroke="#86a58c" stroke-width="1"/>
      <path d="M18 4l4 6l-4 6l-4-6zM27 28l2 3l-2 3l-2-3z" fill="#d5dcb8"/>
    </pattern>
    <path id="cat" d="M128 198q-12-52 22-82q-17-14-13-40l-1-36l27 19q17-5 34 0l27-19l-1 36q4 26-13 40q34 30 22 82z"/>
    <g id="eye">
      <circle r="10" fill="#e8ee9a" stroke="#5a3216" stroke-width="1.2"/>
      <ellipse rx="4.6" ry="7.6" fill="#1c1714"/>
      <circle cx="2.6" cy="-3.4" r="2" fill="#fff"/>
    </g>
  </defs>

  <rect width="360" height="240" fill="#a0bea0"/>
  <rect width="360" height="168" fill="url(#paper)"/>
  <rect y="168" width="360" height="72" fill="#8a5a3a"/>
  <path d="M0 169h360" stroke="#e4d6b4" stroke-width="5"/>
  <path d="M12 180h70v30h-70zM278 180h70v30h-70z" fill="none" stroke="#6f452b" stroke-width="2"/>
  <rect y="218" width="360" height="22" fill="#b98a56"/>

  <!-- A portrait of a fish. -->
  <path d="M40 38l26-18l26 18" fill="none" stroke="#5a4630"/>
  <rect x="30" y="38" width="72" height="54" rx="2" fill="#c99a3c"/>
  <rect x="36" y="44" width="60" height="42" fill="#3f7c94"/>
  <path d="M52 65q16-17 36 0q-20 17-36 0l-9 8v-16z" fill="#e9dfc6"/>
  <circle cx="79" cy="63" r="1.6" fill="#27394a"/>

  <!-- A standard lamp, switched off. -->
  <path d="M304 70v152" stroke="#4a3524" stroke-width="3.5"/>
  <path d="M286 226q18-14 36 0z" fill="#4a3524"/>
  <path d="M289 26h30l15 46h-60z" fill="#e9d9ae"/>
  <path d="M274 75h60" stroke="#a8402f" stroke-width="7" stroke-dasharray="1.5 1.5"/>

  <!-- The cat, with the hard shadow that a flash throws on the wall. -->
  <use xlink:href="#cat" transform="translate(11 4)" fill="#1c1714" opacity=".28"/>
  <path d="M108 222l-3 14h8l6-14zM252 222l3 14h-8l-6-14z" fill="#4a3524"/>
  <rect x="96" y="190" width="168" height="34" rx="16" fill="#a8323c"/>
  <path d="M100 214h160" stroke="#e0b552" stroke-width="2" stroke-dasharray="4 2"/>
  <path d="M226 190q34 0 28-32q-3-14 6-20" fill="none" stroke="#d9782c" stroke-width="12" stroke-linecap="round"/>
  <use xlink:href="#cat" fill="#e58a38"/>
  <path d="M141 50l15 11l-14 10zM219 50l-15 11l14 10z" fill="#f0b8a0"/>
  <path d="M180 58v13m-10-12l2 10m18-10l-2 10M131 156l15 4m-18 10l16 2m85-16l-15 4m18 10l-16 2" stroke="#b75d1c" stroke-width="3.4" stroke-linecap="round"/>
  <path d="M160 122q20 8 40 0q6 32-20 54q-26-22-20-54z" fill="#f7ecd8"/>
  <path d="M158 164v30m44-30v30m-22-14v16" stroke="#b75d1c" stroke-width="1.6" stroke-linecap="round"/>
  <path d="M155 200a12 10 0 0 1 24 0zM181 200a12 10 0 0 1 24 0z" fill="#f7ecd8"/>
  <ellipse cx="180" cy="105" rx="17" ry="11" fill="#f7ecd8"/>
  <use xlink:href="#eye" x="161" y="86"/>
  <use xlink:href="#eye" x="199" y="86"/>
  <path d="M175 97h10l-5 6z" fill="#c95f62"/>
  <path d="M180 103q-2 7-8 4m8-4q2 7 8 4" fill="none" stroke="#5a3216" stroke-width="1.2" stroke-linecap="round"/>
  <path d="M164 103l-40-6m40 10l-38 5m70-9l40-6m-40 10l38 5" stroke="#fffaf0" stroke-width=".9" stroke-linecap="round"/>
  <path d="M180 126l-16-8v16l32-16v16z" fill="#27506a"/>
  <circle cx="180" cy="126" r="3.6" fill="#356c8c"/>
</svg>
