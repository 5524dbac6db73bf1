// A head, centered on the origin. The other person is off to its right.
import ./look { Look }

pub table Expression | mouth: Str                                 | brow: Str {
  calm               | "M-9 32Q0 36 9 32"                         | "M12 -15Q21 -19 30 -15"
  scared             | "M-9 36a9 12 0 1 0 18 0a9 12 0 1 0 -18 0Z" | "M11 -25Q21 -26 31 -18"
  tense              | "M-12 35q4 -4 8 0t8 0t8 0"                 | "M11 -21Q21 -17 31 -15"
  laughing           | "M-16 26H16Q14 46 0 46T-16 26Z"            | "M12 -17Q21 -23 30 -17"
  bored              | "M-8 35H8"                                 | "M12 -12H30"
  flustered          | "M-4 34a4 4 0 1 0 8 0a4 4 0 1 0 -8 0Z"     | "M12 -21Q21 -25 30 -20"
  glad               | "M-14 29Q0 43 14 29"                       | "M12 -18Q21 -22 30 -16"
  uneasy             | "M-9 37Q0 32 9 36"                         | "M11 -19Q21 -15 31 -13"
}

pub view Head(look: Look, expression: Expression, is_looking: Bool) {
  <g class="head {expression.name}" class.looking={is_looking}>
    <path d={look.hairstyle.behind} fill={look.dye.color}/>
    <path d="M-16 40V84Q0 98 16 84V40Z" fill={look.skin.shade}/>
    <ellipse cy="8" rx="62" ry="12" fill={look.skin.shade}/>
    <ellipse rx="55" ry="60" fill={look.skin.tone}/>
    <g class="features">
      for side in [-1, 1] {
        <g transform="scale({side} 1)">
          <ellipse class="blush" cx="31" cy="22" rx="12" ry="8"/>
          <path class="line" d={expression.brow}/>
        </g>
        <Eye x={side * 21} look={look} expression={expression}/>
      }
      <path class="nose" d="M-4 19Q0 23 5 19" stroke={look.skin.shade}/>
      <path class="line mouth" d={expression.mouth}/>
      if look.wears_glasses {
        <path class="glasses" d="M-5 2a16 15 0 1 0 0 1M5 2a16 15 0 1 1 0 1M-5 1Q0 -3 5 1"/>
      }
    </g>
    <path d={look.hairstyle.in_front} fill={look.dye.color}/>
  </g>
}

view Eye(x: Int, look: Look, expression: Expression) {
  <g transform="translate({x} 3)">
    if expression == :laughing {
      <path class="line" d="M-8 2Q0 -8 8 2"/>
    } else {
      <g class="eye">
        <ellipse rx="9" ry="10" fill="#fffaf2"/>
        <circle class="pupil" r="5.5"/>
        if expression == :bored {
          <rect x="-10" y="-11" width="20" height="10" fill={look.skin.shade}/>
        }
      </g>
    }
  </g>
}
