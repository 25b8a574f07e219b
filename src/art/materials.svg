<!-- Light from the top left, laid over any shape to round it. -->
<radialGradient id="shine" cx=".34" cy=".26" r=".85">
  <stop offset="0" stop-color="#fff" stop-opacity=".5"/>
  <stop offset=".42" stop-color="#fff" stop-opacity="0"/>
  <stop offset=".58" stop-color="#2a1030" stop-opacity="0"/>
  <stop offset="1" stop-color="#2a1030" stop-opacity=".42"/>
</radialGradient>
<radialGradient id="backdrop" cx=".45" cy=".4" r=".8">
  <stop offset="0" stop-color="#d9eef0"/>
  <stop offset="1" stop-color="#9cc9d6"/>
</radialGradient>

<!-- Rounds a shape's edges, dents its surface and gives it a shadow. Neither of these moves anything, so heights stay true. -->
<filter id="clay" filterUnits="userSpaceOnUse" x="0" y="0" width="100%" height="100%" color-interpolation-filters="sRGB">
  <feGaussianBlur in="SourceAlpha" stdDeviation="5" result="mound"/>
  <feTurbulence type="fractalNoise" baseFrequency=".014" numOctaves="2" seed="4" result="dents"/>
  <feComposite in="mound" in2="dents" operator="arithmetic" k2=".62" k3=".38" result="surface"/>
  <feDiffuseLighting in="surface" surfaceScale="13" diffuseConstant="1" lighting-color="#fff" result="rough">
    <feDistantLight azimuth="240" elevation="52"/>
  </feDiffuseLighting>
  <feGaussianBlur in="rough" stdDeviation="1.2" result="light"/>
  <feComposite in="SourceGraphic" in2="light" operator="arithmetic" k1=".9" k2=".29" result="lit"/>
  <feComposite in="lit" in2="SourceAlpha" operator="in"/>
  <feDropShadow dx="3" dy="6" stdDeviation="4" flood-color="#35203f" flood-opacity=".35"/>
</filter>
<filter id="sausage" filterUnits="userSpaceOnUse" x="0" y="0" width="100%" height="100%" color-interpolation-filters="sRGB">
  <feGaussianBlur in="SourceAlpha" stdDeviation="10" result="mound"/>
  <feTurbulence type="fractalNoise" baseFrequency=".028" numOctaves="2" seed="4" result="dents"/>
  <feComposite in="mound" in2="dents" operator="arithmetic" k2=".76" k3=".24" result="surface"/>
  <feDiffuseLighting in="surface" surfaceScale="26" diffuseConstant="1" lighting-color="#fff" result="rough">
    <feDistantLight azimuth="240" elevation="52"/>
  </feDiffuseLighting>
  <feGaussianBlur in="rough" stdDeviation="1.8" result="light"/>
  <feComposite in="SourceGraphic" in2="light" operator="arithmetic" k1=".8" k2=".4" result="lit"/>
  <feSpecularLighting in="surface" surfaceScale="26" specularConstant=".35" specularExponent="22" lighting-color="#fff">
    <feDistantLight azimuth="240" elevation="35"/>
  </feSpecularLighting>
  <feGaussianBlur stdDeviation="2.5" result="gleam"/>
  <feComposite in="gleam" in2="lit" result="waxy"/>
  <feComposite in="waxy" in2="SourceAlpha" operator="in"/>
  <feDropShadow dx="5" dy="11" stdDeviation="6" flood-color="#35203f" flood-opacity=".35"/>
</filter>
<filter id="soft" x="-20%" y="-20%" width="140%" height="140%"><feGaussianBlur stdDeviation="22"/></filter>

<path id="ridges" fill="none" stroke-linecap="round" stroke-width="1.5" stroke-dasharray="47 4 23 3 61 5"
  d="M0 3q-3-7 1-8q4 1 1 9M-4 8c-6-12-1-18 5-18s9 8 3 20M-7 13c-11-17-3-28 8-28s15 13 4 30M-11 17c-14-21-4-37 12-37s21 18 6 40M-16 19c-16-25-3-44 17-44s27 22 10 48M-22 18c-15-28 0-48 23-48s32 25 16 52"/>
<g id="thumbprint">
  <ellipse rx="29" ry="31" cy="-3" fill="#35203f" opacity=".05"/>
  <use href="#ridges" stroke="#fff" opacity=".26" x="1" y="1.3"/>
  <use href="#ridges" stroke="#35203f" opacity=".17"/>
</g>
