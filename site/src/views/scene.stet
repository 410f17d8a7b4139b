// The log has no pictures, so this stands in for the film: a danfo crossing the lagoon at dusk.
// It's drawn from the playhead alone, and so stops when the film does.

const scene_width = 320.0
const skyline = "M0 92V74h14V62h12v16h10V52h16v28h12V68h18v16h14V58h8V46h6v12h8v24h20V70h16v14h22V64h14v10h10V54h18v26h16V72h20v12h16V66h14v14h18v-6h18v18z"

const railing =
  "M0 113H320M20 113v9M60 113v9M100 113v9M140 113v9M180 113v9M220 113v9M260 113v9M300 113v9"

const cables =
  "M160 122V22M160 26L60 113M160 36L90 113M160 46L120 113M160 26l100 87M160 36l70 77M160 46l40 67"

pub view Scene(position: Int) {
  <svg viewBox="0 0 {scene_width} 140" aria-hidden="true">
    <linearGradient id="dusk" x2="0" y2="1">
      <stop offset="0" stop-color="#3b2a6b"/>
      <stop offset="0.55" stop-color="#e0607e"/>
      <stop offset="1" stop-color="#ffb65c"/>
    </linearGradient>
    <rect width="320" height="92" fill="url(#dusk)"/>
    <circle cx="244" cy="58" r="19" fill="#ffe9a8"/>
    <Passing position={position} period={160_000}><path d={skyline} fill="#3a2456"/></Passing>
    <rect y="92" width="320" height="30" fill="#6a3f78"/>
    <path d="M226 97h36M232 103h24M238 109h12" stroke="#ffd58a" stroke-width="1.5"/>
    <Passing position={position} period={30_000}>
      <path d={cables} stroke="#241538" stroke-width="0.8"/>
      <path d="M160 122V20" stroke="#241538" stroke-width="4"/>
      <path d={railing} stroke="#241538" stroke-width="1.5"/>
    </Passing>
    <rect y="121" width="320" height="19" fill="#1b1228"/>
    <g transform="translate(84 {92.0 + (F64(position) / 700.0).sin() * 0.7})"><Danfo/></g>
  </svg>
}

// Slides its children across the scene once in each period, with a second copy following on.
view Passing(position: Int, period: Int, children: view()) {
  live shift = F64(position % period) / F64(period) * scene_width

  <g transform="translate({-@shift} 0)">children()</g>
  <g transform="translate({scene_width - @shift} 0)">children()</g>
}

view Danfo() {
  <path d="M4 0h52q5 0 8 6l4 9v12H0V4q0-4 4-4z" fill="#ffc400"/>
  <path d="M5 4h12v8H5zM20 4h12v8H20zM35 4h12v8H35zM50 4h7l5 8H50z" fill="#2b1d44"/>
  <path d="M0 16.5h68M0 20.5h68" stroke="#111" stroke-width="1.6"/>
  for x in [14, 54] {
    <circle cx={x} cy="27" r="4" fill="#bbb" stroke="#08050d" stroke-width="3.5"/>
  }
}
