// The edges of the pond: reeds in two corners, and a few fireflies.
import ./geometry

// Each reed is its distance from the corner, its height, and how far its tip leans.
const reeds: List<(Int, Int, Int)> = [
  (10, 92, 8), (22, 124, -5), (33, 70, 16), (47, 100, 10), (62, 56, 20), (78, 74, -4), (96, 38, 14),
]

const fireflies: List<(Int, Int)> = [
  (150, 300), (250, 48), (420, 335), (640, 26), (830, 330), (960, 56), (1120, 280), (64, 92),
]

pub view Scenery() {
  <g class="reeds" transform="translate(0 {geometry.height})"><Reeds/></g>
  <g class="reeds" transform="translate({geometry.width} {geometry.height}) scale(-0.85 0.7)">
    <Reeds/>
  </g>
  for at, (x, y) in fireflies key at {
    <circle class="firefly" cx={x} cy={y} r="1.7" style.animation-delay="{-1700 * at}ms"/>
  }
}

view Reeds() {
  for at, (x, height, lean) in reeds key at {
    <path class="stem" d="M{x} 0q0 {-height / 2} {lean} {-height}"/>
    if at % 2 == 1 {
      <path class="cattail" d="M{x + lean} {-height}l{-lean / 4} 17"/>
    }
  }
}
