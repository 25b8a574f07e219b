<!-- Everything here stands on the origin. A shape with no fill takes the color that it's used with, and most are used again for their shine. -->
<ellipse id="footing" cx="2" cy="0" rx="23" ry="6" fill="#35203f" opacity=".22"/>

<path id="plank" d="M-23-17q23-2 46 0q3 3 0 7q-23 2-46 0q-3-4 0-7z"/>
<path id="legs" d="M-18-11l-1 11M18-11l1 11" stroke="#7d5534" stroke-width="4.5"/>
<g id="bench"><use href="#legs"/><use href="#plank" fill="#b98a57"/><use href="#plank" fill="url(#shine)"/></g>
<g id="chair">
  <path d="M-17-14l-1-28M17-14l1-28M-18-40q18-3 36 0M-17-29h34" fill="none" stroke="#9c6a3c" stroke-width="5"/>
  <use href="#bench"/>
</g>
<path id="cushion" d="M-20-20q20-3 40 0q6 5 0 11q-20 3-40 0q-6-6 0-11z"/>
<path id="pad" d="M-19-16l-1-22q0-8 8-8h24q8 0 8 8l-1 22z"/>
<g id="padded">
  <use href="#legs"/><use href="#pad" fill="#8fae62"/><use href="#pad" fill="url(#shine)"/>
  <use href="#cushion" fill="#a3c274"/><use href="#cushion" fill="url(#shine)"/>
</g>
<path id="plump" d="M-22-10q-6-30 3-39q8-8 19-7q11-1 19 7q9 9 3 39z"/>
<path id="bolster" d="M-6-2q-3-14-1-22q6-9 13 0q2 8-1 22q-5 3-11 0z"/>
<g id="upholstery">
  <use href="#plump"/><use href="#plump" fill="url(#shine)"/>
  <use href="#cushion" y="7"/><use href="#cushion" y="7" fill="url(#shine)"/>
  <use href="#bolster" x="-21"/><use href="#bolster" x="-21" fill="url(#shine)"/>
  <use href="#bolster" x="21"/><use href="#bolster" x="21" fill="url(#shine)"/>
</g>
<use id="lounger" href="#upholstery" fill="#a8749e" transform="scale(.88 .86)"/>
<g id="armchair">
  <use href="#upholstery" fill="#8e2f62" transform="scale(1.04)"/>
  <path d="M-16-44h0M16-44h0M-8-52h0M8-52h0M0-40h0M-22-22h0M22-22h0" stroke="#ffd25e" stroke-width="3.4"/>
</g>

<path id="slouch" d="M-12-12q-3-22 12-23q15 1 12 23q-12 4-24 0z"/>
<g id="sits">
  <path d="M-6-12v9M6-12v9" stroke="#3b4263" stroke-width="8"/>
  <use href="#slouch"/><use href="#slouch" fill="url(#shine)"/>
  <path d="M-11-27q-5 11 6 12M11-27q5 11-6 12" fill="none" stroke="#22304f" stroke-opacity=".3" stroke-width="2"/>
</g>
<path id="cheer" d="M-10-17q-2-11-1-18q-10-10-12-28q3-5 7-1q2 15 9 20h14q7-5 9-20q4-4 7 1q-2 18-12 28q1 7-1 18q-10 4-20 0z"/>
<g id="stands">
  <path d="M-5-18l-1 17M5-18l1 17" stroke="#4b3a5c" stroke-width="7.5"/>
  <use href="#cheer"/><use href="#cheer" fill="url(#shine)"/>
  <path d="M-9-27q9 3 18 0" fill="none" stroke="#fff6e0" stroke-width="3.4"/>
</g>
<path id="drape" d="M-7-39q7 3 14 0q9 1 11 9l4 20q-3 3-7 1l-3-13l2 20q-14 4-28 0l2-20l-3 13q-4 2-7-1l4-20q2-8 11-9z"/>
<g id="coat">
  <use href="#drape" fill="#f7f3ea" stroke="#6c6470" stroke-width="1.4"/><use href="#drape" fill="url(#shine)"/>
  <path d="M-7-39l7 12l7-12z" fill="#5d5563"/>
  <path d="M-8-38l-2 6l10 6l10-6l-2-6M0-26v24M-10-12h5M5-12h5" fill="none" stroke="#6c6470" stroke-width="1.3"/>
  <path d="M3-22h0M3-16h0M3-9h0" stroke="#5d5563" stroke-width="2.6"/>
</g>

<!-- Hands go on a standing body. Heads, faces and hats are centered on the origin. -->
<g id="hands"><circle cx="-20" cy="-66" r="4.5"/><circle cx="20" cy="-66" r="4.5"/></g>
<path id="skull" d="M-11 0q0-11 11-11t11 11q0 10-11 10.5t-11-10.5z"/>
<g id="head"><use href="#skull"/><use href="#skull" fill="url(#shine)"/></g>
<g id="eyes">
  <path d="M-4-2h0M4-2h0" stroke="#fff" stroke-width="6"/><path d="M-3.6-2h0M3.6-2h0" stroke="#24152b" stroke-width="2.8"/>
</g>
<g id="roaring"><use href="#eyes"/><path d="M-5 3h10q-1 6-5 6t-5-6z" fill="#6b1424"/></g>
<g id="singing"><use href="#eyes"/><ellipse cy="5.5" rx="2.8" ry="3.3" fill="#6b1424"/></g>
<g id="bored"><use href="#eyes"/><path d="M-3 5.5h6M-7-4h14" stroke="#3c2028" stroke-width="1.4"/></g>
<g id="glum"><use href="#eyes"/><path d="M-3.5 6.5q3.5-3 7 0" fill="none" stroke="#3c2028" stroke-width="1.4"/></g>
<path id="asleep" d="M-7-1q2.5 2.5 5 0M2-1q2.5 2.5 5 0M-1 5.5h2" fill="none" stroke="#24152b" stroke-width="1.6"/>

<path id="fringe" d="M-11-1q-3-12 11-12t11 12q-3-7-8-7q-8 3-11 1z" fill="#54341f"/>
<path id="curls" d="M-9-7h0M-5-10h0M1-11h0M6-10h0M10-6h0" stroke="#2b1d22" stroke-width="7"/>
<path id="bun" d="M-11-2q-1-10 7-11q-1-6 4-6t4 6q8 1 7 11q-5-5-11-6q-6 1-11 6z" fill="#d8d4dc"/>
<g id="bobble">
  <path d="M-10-6q1-10 10-10t10 10z"/>
  <path d="M-10-6.5q10-2 20 0" fill="none" stroke="#fff6e0" stroke-width="3.4"/><circle cy="-17" r="3.6" fill="#fff6e0"/>
</g>
<g id="cap"><path d="M-10-6q0-8 10-8t10 7l6 1q1 2-2 2z"/><path d="M-10-6l24 1" stroke="#35203f" stroke-opacity=".4" stroke-width="1.5"/></g>
<g id="topper"><path d="M-7-8l-1-13h16l-1 13zM-12-8h24" fill="#33283d" stroke="#33283d" stroke-width="3"/><path d="M-7-11h14" stroke="#ffd25e" stroke-width="2"/></g>

<!-- Snacks sit in a lap. -->
<g id="pie"><path d="M-7-20h14l-2 6h-10z" fill="#d9d9de"/><path d="M-8-20q8-8 16 0z" fill="#d99a45"/></g>
<g id="popcorn"><path d="M-5-23h10l-1.5 11h-7z" fill="#fff"/><path d="M-2-22v9M2-22v9" stroke="#d9453a" stroke-width="1.5"/><path d="M-3-24h0M0-26h0M3-24h0" stroke="#ffeeb0" stroke-width="4.4"/></g>
<g id="tea"><path d="M-4-22h8v5q-4 5-8 0zM-6-14h12" fill="#fff" stroke="#fff" stroke-width="1.6"/><circle cx="5.5" cy="-19" r="2" fill="none" stroke="#fff" stroke-width="1.3"/></g>
