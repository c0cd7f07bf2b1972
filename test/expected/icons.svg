<svg xmlns="http://www.w3.org/2000/svg" viewBox="0 0 540 80">
<!-- What each picture and door looks like. paper.py recognizes them by these shapes, so after a change, open this file and check each against its name. -->
<g transform="translate(30 30) scale(1)">
  <rect x="-20" y="-20" width="40" height="40" rx="2" fill="#fff" stroke="#a9853f" stroke-width="2"/><circle r="8" fill="#f2b01e"/><path d="M0-11v-5M0 11v5M-11 0h-5M11 0h5M8-8l3.5-3.5M8 8l3.5 3.5M-8 8l-3.5 3.5M-8-8l-3.5-3.5" stroke="#dd9408" stroke-width="2.4" stroke-linecap="round"/>
  <text y="38" font-size="12" text-anchor="middle">sun</text>
</g>
<g transform="translate(90 30) scale(1)">
  <rect x="-20" y="-20" width="40" height="40" rx="2" fill="#fff" stroke="#a9853f" stroke-width="2"/><path d="M3-14A14 14 0 1 0 13 7A12 12 0 0 1 3-14z" fill="#6b559c"/>
  <text y="38" font-size="12" text-anchor="middle">moon</text>
</g>
<g transform="translate(150 30) scale(1)">
  <rect x="-20" y="-20" width="40" height="40" rx="2" fill="#fff" stroke="#a9853f" stroke-width="2"/><path d="M-2 9h4v7h-4z" fill="#6d4a2b"/><path d="M0-16L8-6H4L11 2H6L14 10H-14L-6 2H-11L-4-6H-8z" fill="#2f8148"/>
  <text y="38" font-size="12" text-anchor="middle">tree</text>
</g>
<g transform="translate(210 30) scale(1)">
  <rect x="-20" y="-20" width="40" height="40" rx="2" fill="#fff" stroke="#a9853f" stroke-width="2"/><path d="M-16 0Q-5-16 8-2L15-9V9L8 2Q-5 16-16 0z" fill="#e67d22"/><circle cx="-9" cy="-2" r="1.7" fill="#2b2622"/>
  <text y="38" font-size="12" text-anchor="middle">fish</text>
</g>
<g transform="translate(270 30) scale(1)">
  <rect x="-20" y="-20" width="40" height="40" rx="2" fill="#fff" stroke="#a9853f" stroke-width="2"/><path d="M1-16V4H13zM-2-11V4H-11z" fill="#1f9a94"/><path d="M-15 6H15L9 14H-9z" fill="#6d4a2b"/>
  <text y="38" font-size="12" text-anchor="middle">boat</text>
</g>
<g transform="translate(330 30) scale(1)">
  <rect x="-20" y="-20" width="40" height="40" rx="2" fill="#fff" stroke="#a9853f" stroke-width="2"/><path d="M0-13C10-13 6 2 14 9H-14C-6 2-10-13 0-13z" fill="#f3e2ae" stroke="#55504a" stroke-width="2" stroke-linejoin="round"/><circle cy="12" r="3.5" fill="#55504a"/><circle cy="-14" r="2.5" fill="#55504a"/>
  <text y="38" font-size="12" text-anchor="middle">bell</text>
</g>
<g transform="translate(390 30) scale(1)">
  <rect x="-20" y="-20" width="40" height="40" rx="2" fill="#fff" stroke="#a9853f" stroke-width="2"/>
  <text y="38" font-size="12" text-anchor="middle">blank</text>
</g>
<g transform="translate(450 30) scale(1)">
  <g font-family="Helvetica, Arial, sans-serif" font-weight="bold"><path d="M-9 13V-5a9 9 0 0 1 18 0V13z" fill="#cf3430" stroke="#fff"/><g transform="translate(0.0 6.0) scale(1.000)"><text font-size="13.0" text-anchor="middle" fill="#fff">R</text></g></g>
  <text y="38" font-size="12" text-anchor="middle">red</text>
</g>
<g transform="translate(510 30) scale(1)">
  <g font-family="Helvetica, Arial, sans-serif" font-weight="bold"><path d="M-9 13V-5a9 9 0 0 1 18 0V13z" fill="#2260b8" stroke="#fff"/><g transform="translate(0.0 6.0) scale(1.000)"><text font-size="13.0" text-anchor="middle" fill="#fff">B</text></g></g>
  <text y="38" font-size="12" text-anchor="middle">blue</text>
</g>
</svg>
