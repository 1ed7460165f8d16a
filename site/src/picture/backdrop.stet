// The fairground at dusk, which never changes.
import random
import ./layout

const stars = scatter(70, seed: 3)
const trees = scatter(90, seed: 8)

// Three numbers from 0 to 1 for each thing, to place it and size it by.
pub fn scatter(count: Size, seed: Int) -> List<(F64, F64, F64)> {
  var rng = random.new(seed)
  List.filled_by(count, _ => (rng.float(), rng.float(), rng.float()))
}

pub view Backdrop() {
  <svg class="backdrop" viewBox="0 0 {layout.width} {layout.height}" aria-hidden="true">
    for i, (x, y, size) in stars key i {
      <circle
        cx={x * layout.width}
        cy={y * 240.0}
        r={0.5 + 0.7 * size}
        fill="#fff"
        opacity={0.75 - 0.7 * y}
      />
    }
    <path d="M112 48 a27 27 0 1 0 26 38 a23 23 0 0 1 -26 -38" fill="#f6e7c4"/>
    <path d="M0 385 Q160 335 340 378 T720 372 T1080 368 T1400 350 V480 H0 Z" fill="#3a2b42"/>
    <FerrisWheel/>
    <path d="M0 420 Q240 392 500 415 T980 412 T1400 404 V480 H0 Z" fill="#241e33"/>
    for i, (x, y, size) in trees key i {
      <path
        d="M0 -36 L7 -18 H4 L11 0 H-11 L-4 -18 H-7 Z"
        transform="translate({x * layout.width} {424.0 + 8.0 * y}) scale({0.6 + 0.7 * size})"
        fill="#241e33"
      />
    }
    <rect y="438" width={layout.width} height="43" fill="#15131d"/>
  </svg>
}

view FerrisWheel() {
  <g transform="translate(1318 288)" stroke="#3a2b42" stroke-width="1.5" fill="#3a2b42">
    <circle r="56" fill="none" stroke-width="2.5"/>
    <path d="M-26 90 L0 0 L26 90" fill="none" stroke-width="4"/>
    for spoke in 0..12 {
      <g transform="rotate({spoke * 30 + 10})">
        <line x2="56"/>
        <circle cx="58" r="4"/>
      </g>
    }
  </g>
}
