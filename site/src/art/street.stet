// The two of you outside, first under the marquee and then on the way home.
import ./head { Expression, Head }
import ./look { Look }
import ./spacing { Spacing }

pub data Walker { look: Look, expression: Expression, is_looking: Bool }

// With a `marquee`, you're still standing outside the cinema.
pub view Street(you: Walker, them: Walker, spacing: Spacing, marquee: Text?) {
  <svg
    class="street spacing-{spacing.name}"
    class.walking={marquee is none}
    viewBox="-600 0 1200 380"
    preserveAspectRatio="xMidYMax slice"
    aria-hidden="true"
  >
    <Town/>
    if marquee is some(title) { <Cinema title={title}/> }
    <rect x="-600" y="318" width="1200" height="62" fill="#2a2040"/>
    for x in [-330, 330] { <Lamp x={x}/> }
    <g class="you" transform="translate({-spacing.offset} 0)">
      <Figure walker={you} spacing={spacing}/>
    </g>
    <g class="them" transform="translate({spacing.offset} 0) scale(-1 1)">
      <Figure walker={them} spacing={spacing}/>
    </g>
  </svg>
}

view Town() {
  <linearGradient id="street-sky" x2="0" y2="1">
    <stop offset="0" stop-color="#15123a"/>
    <stop offset="1" stop-color="#7a4682"/>
  </linearGradient>
  <rect x="-600" width="1200" height="380" fill="url(#street-sky)"/>
  for star in 0..40 {
    <circle
      cx={star * 317 % 1200 - 600}
      cy={star * star * 29 % 170}
      r="1.3"
      fill="#fff"
      opacity="0.6"
    />
  }
  <circle cx="200" cy="78" r="34" fill="#fff1cf"/>
  for house in -6..6 {
    roof = 210 - house.abs() * 17 - house * house * 31 % 44
    <rect
      x={house * 100}
      y={roof}
      width="101"
      height="260"
      fill={if house % 2 == 0 { "#231a3c" } else { "#2c2048" }}
    />
    for pane in 0..9 {
      if (pane * 7 + house * house * 3 + house + 6) % 5 < 2 {
        <rect
          x={house * 100 + 16 + pane % 3 * 27}
          y={roof + 18 + pane / 3 * 34}
          width="13"
          height="18"
          fill="#ffd27a"
          opacity="0.6"
        />
      }
    }
  }
}

view Cinema(title: Str) {
  <rect x="-270" y="10" width="540" height="310" fill="#45162d"/>
  for door in [-230, -60, 110] {
    <rect
      x={door}
      y="130"
      width="120"
      height="190"
      rx="6"
      fill="#2a0d22"
      stroke="#c9974a"
      stroke-width="3"
    />
  }
  <rect x="-290" y="28" width="580" height="74" rx="10" fill="#8f1f39"/>
  <rect x="-270" y="44" width="540" height="42" rx="4" fill="#fff3d6"/>
  for bulb in 0..24 {
    for y in [36, 94] {
      <circle cx={bulb * 24 - 276} cy={y} r="3.5" fill="#ffe08a"/>
    }
  }
  <text y="73" text-anchor="middle">{title}</text>
}

view Lamp(x: Int) {
  <g transform="translate({x} 0)">
    <path d="M-12 110L-100 350H100L12 110Z" fill="#ffe3a0" opacity="0.1"/>
    <ellipse cy="350" rx="100" ry="12" fill="#ffe3a0" opacity="0.14"/>
    <path d="M-4 112H4V348H-4ZM-18 82L0 68L18 82Z" fill="#120c20"/>
    <path d="M-15 82H15L10 112H-10Z" fill="#ffe3a0"/>
  </g>
}

// The other person is off to the right.
view Figure(walker: Walker, spacing: Spacing) {
  live hand_x = if spacing == :hand_in_hand { spacing.offset - 3 } else { 39 }

  <ellipse cy="362" rx="42" ry="7" fill="#0005"/>
  <path class="leg" d="M-14 290V352"/>
  <path class="leg other" d="M14 290V352"/>
  <g class="upper">
    <g transform="translate(0 168) scale(0.58)">
      <Head look={walker.look} expression={walker.expression} is_looking={walker.is_looking}/>
    </g>
    <path class="sweater" d="M-32 300V232Q-32 212 -11 207Q0 218 11 207Q32 212 32 232V300Z"/>
    <circle cx="-39" cy="296" r="9" fill={walker.look.skin.tone}/>
    <circle cx={@hand_x} cy="296" r="9" fill={walker.look.skin.tone}/>
    <path class="sleeve" d="M-29 226L-39 282M29 226L{@hand_x - 2} 282"/>
  </g>
}
