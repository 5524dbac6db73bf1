// The film's actors and its monster. Each stands with their feet at the origin.
import ../rules/script { Genre }

pub type Gait = standing | walking | running

pub view Hero(gait: Gait = :standing) {
  <g class="actor {gait.name}">
    <Legs/>
    <path d="M-25 -42L-14 -102Q0 -110 14 -102L25 -42Z"/>
    <circle cy="-122" r="16"/>
    <path d="M-10 -133Q-40 -140 -36 -102Q-24 -120 -10 -120ZM13 -126L22 -119L13 -115Z"/>
    <path class="limb" d="M4 -96L22 -76L42 -84"/>
  </g>
}

pub view Sidekick(gait: Gait = :standing) {
  <g class="actor {gait.name}">
    <Legs/>
    <ellipse cy="-66" rx="28" ry="34"/>
    <circle cy="-109" r="16"/>
    <path d="M-25 -118H25V-123H15Q15 -143 0 -143T-15 -123H-25ZM13 -114L24 -107L13 -103Z"/>
    <path class="limb" d="M10 -84L34 -80L48 -100"/>
  </g>
}

view Legs() {
  <path class="limb leg" d="M-7 -46V-3H1"/>
  <path class="limb leg other" d="M8 -46V-3H16"/>
}

table outline(genre: Genre) -> Str {
  :manor    => "M-70 0V-70L-112 -118L-68 -108Q-76 -200 0 -200T68 -108L112 -118L70 -70V0L47 -20L23 0L0 -20L-23 0L-47 -20Z"
  :space    => "M-42 0L-30 -62L-92 -50L-108 -96L-84 -68L-40 -82Q-100 -130 -62 -178L-74 -226L-44 -192Q0 -212 44 -192L74 -226L62 -178Q100 -130 40 -82L84 -68L108 -96L92 -50L30 -62L42 0H16L0 -34L-16 0Z"
  :sea      => "M-60 -76Q-96 -210 0 -210T60 -76Q112 -50 108 -124Q150 -24 58 -36Q92 -4 124 -16Q76 20 28 -28Q26 0 0 4Q-26 0 -28 -28Q-76 20 -124 -16Q-92 -4 -58 -36Q-150 -24 -108 -124Q-112 -50 -60 -76Z"
  :mountain => "M-62 0L-68 -62L-108 -84L-126 -150L-106 -140L-98 -158L-72 -112L-70 -156L-54 -168L-60 -208L-34 -190L-16 -206L0 -194L16 -206L34 -190L60 -208L54 -168L70 -156L72 -112L98 -158L106 -140L126 -150L108 -84L68 -62L62 0H16L0 -26L-16 0Z"
}

pub view Monster(genre: Genre, is_harmless: Bool = false) {
  <path class="hide" d={outline(genre)}/>
  for side in [-1, 1] {
    <g transform="scale({side} 1)">
      if is_harmless {
        <path class="grin" d="M14 -142Q26 -160 38 -142"/>
      } else {
        <path class="eye" d="M10 -138L46 -160Q50 -128 10 -138Z"/>
      }
    </g>
  }
  if is_harmless {
    <path class="mouth" d="M-24 -122Q0 -84 24 -122Z"/>
    <path fill="#ff5d8f" d="M-22 -196L12 -252L26 -194Z"/>
    <circle fill="#ffe066" cx="12" cy="-252" r="7"/>
  } else {
    <path class="mouth" d="M-40 -120Q0 -130 40 -120Q34 -72 0 -72T-40 -120Z"/>
    <path
      fill="#fff"
      d="M-36 -121l8 20l8 -22l7 15l7 -16l6 14l6 -14l7 16l7 -15l8 22l8 -20Q0 -130 -36 -121ZM-20 -77l7 -16l6 19l7 -13l7 13l6 -19l7 16Q0 -68 -20 -77Z"
    />
  }
}
