// The small drawings in the pond. Each is drawn around the origin, and sprites.css colors it.

pub view FrogSprite(is_asleep: Bool = false) {
  <g class="frog-sprite" class.asleep={is_asleep}>
    <ellipse class="limb" cx="-13" cy="-5" rx="6" ry="7.5" transform="rotate(-25 -13 -5)"/>
    <ellipse class="limb" cx="13" cy="-5" rx="6" ry="7.5" transform="rotate(25 13 -5)"/>
    <path class="toes" d="M-13 1l-7 1.5m7-1.5l-4 4M13 1l7 1.5m-7-1.5l4 4"/>
    <path class="skin" d="M-12-4c-3-14 2-22 12-22s15 8 12 22c-1 5-6 6-12 6s-11-1-12-6z"/>
    <ellipse class="belly" cy="-5" rx="7.5" ry="6.5"/>
    <path class="toes" d="M-7-5l1 8M7-5l-1 8"/>
    <ellipse class="skin" cy="-19" rx="14" ry="9"/>
    for side in [-8, 8] {
      <g transform="translate({side} -27)">
        <circle class="skin" r="6"/>
        if is_asleep {
          <path class="smile" d="M-3.5 0q3.5 3 7 0"/>
        } else {
          <circle class="eye" r="4.2"/>
          <circle class="pupil" r="2.3"/>
        }
      </g>
    }
    <path class="smile" d="M-7-18q7 5.5 14 0"/>
    if is_asleep { <path class="snore" d="M16-40h6l-6 7h6m3-15h4l-4 5h4"/> }
  </g>
}

pub view LeafSprite() {
  <path class="leaf" d="M6-6L13-9.3A18.5 13 0 1 1 6-12.3z"/>
}

const rock = "M-16 3l2-12 8-8 13 1 8 9 1 10-8 6h-16z"

pub view StoneSprite() {
  <g class="stone-sprite">
    <path class="rock" d={rock}/>
    <path class="shine" d="M-14-9l8-8 13 1 3 7-12 4z"/>
  </g>
}

// This marks a pad that has a stone at other times.
pub view StoneOutline() {
  <path class="stone-outline" d={rock}/>
}

// A lotus marks a frog's home.
pub view LotusSprite() {
  <g class="lotus">
    for angle in [-64, 64, -32, 32, 0] {
      <path d="M0 0q-4.5-6 0-12q4.5 6 0 12" transform="rotate({angle})"/>
    }
  </g>
}
