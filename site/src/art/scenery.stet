// The back of the shop, and the things that lie about in its yard.

pub view Backdrop() {
  <svg
    class="backdrop"
    viewBox="0 0 1000 190"
    preserveAspectRatio="xMidYMax slice"
    aria-hidden="true"
  >
    <defs>
      <pattern id="bricks" width="44" height="24" patternUnits="userSpaceOnUse">
        <path d="M0 0h44M0 12h44M11 0v12M33 12v12" stroke="#a4553c" stroke-width="1.5"/>
      </pattern>
    </defs>
    <rect y="-200" width="1000" height="390" fill="#cfe6e8"/>
    <g class="clouds" fill="#fff" opacity="0.85">
      <path d="M640 52a16 16 0 0 1 22-20a24 24 0 0 1 44 2a13 13 0 0 1 8 18z"/>
      <path d="M70 60a13 13 0 0 1 18-16a20 20 0 0 1 36 2a11 11 0 0 1 6 14z"/>
    </g>
    <path d="M0 120q120-50 260-10t330-10t410 0v90H0z" fill="#a9c98b"/>
    <Tree x={870} size={1.0}/>
    <Tree x={120} size={0.8}/>
    <g class="outlined" fill="#f3e6cd">
      <path d="M-5 136h1010v9H-5zM-5 164h1010v9H-5z"/>
      for picket in 0..34 { <path d="M{picket * 30} 192v-62l9-12l9 12v62z"/> }
    </g>
    <ShopWall/>
  </svg>
}

view Tree(x: Int, size: F64) {
  <g class="outlined" transform="translate({x} 180) scale({size})">
    <path d="M-9 0l3-90h12l3 90z" fill="#82583c"/>
    <path
      d="M-44-78a28 28 0 0 1-8-50a34 34 0 0 1 56-30a32 32 0 0 1 48 32a27 27 0 0 1-10 48q-44 14-86 0z"
      fill="#7fae4e"
    />
  </g>
}

view ShopWall() {
  <g class="outlined">
    <path d="M270 192V22h440v170z" fill="#c0714f"/>
    <path d="M270 192V22h440v170z" fill="url(#bricks)"/>
    <path d="M250 30l24-60h432l24 60z" fill="#5d6470"/>
    <path d="M455 192v-78a35 26 0 0 1 70 0v78z" fill="#2f6b4f"/>
    <path d="M478 94v98M502 94v98" opacity="0.4"/>
    <circle cx="513" cy="148" r="3.5" fill="#f1c64f"/>
    for x in [312, 578] {
      <g transform="translate({x} 96)">
        <rect width="90" height="58" rx="3" fill="#ffe9a8"/>
        <path d="M30 0v58M60 0v58M0 29h90"/>
        <rect x="-6" y="58" width="102" height="11" rx="2" fill="#f3e6cd"/>
      </g>
    }
    <rect x="345" y="42" width="290" height="34" rx="5" fill="#f3e6cd"/>
  </g>
  <text class="sign" x="490" y="65">"Please don’t sit on the foals"</text>
}

// A heap of fodder, in a chair's millimeters.
pub view Sawdust(x: Int) {
  <g class="sawdust" transform="translate({x} 110)">
    <path d="M-125 0q50-14 75-56t55-34t45 40t75 50q-125 36-250 0z"/>
    <path
      class="shavings"
      d="M-40-14q14-22 26-4M14-42q16-12 20 8M40-6q14-14 26 0M-170 10l16-6M150 16l18 4"
    />
  </g>
}
