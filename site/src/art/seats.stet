// The two of you as the screen would see you, lit by whatever is on it.
import ../rules/gestures { Scene }
import ../rules/pose { Pose }
import ./arm
import ./head { Expression, Head }
import ./look { Look }

pub data Sitter { look: Look, pose: Pose = pose.at_rest, expression: Expression = :calm }

// With no scene, the house lights are up.
pub view Seats(you: Sitter, them: Sitter, scene: Scene?, description: Str) {
  <svg
    class="seats lit-by-{scene?.name else "house"}"
    class.holding={pose.are_holding_hands(you.pose, them.pose)}
    viewBox="-520 30 1040 400"
    preserveAspectRatio="xMidYMid slice"
    role="img"
    aria-label={description}
  >
    <Room/>
    <Armrest/>
    <Popcorn/>
    <circle class="glow" cy="350" r="90" fill="url(#seats-glow)"/>
    <g class="you"><Person sitter={you}/></g>
    <g class="them" transform="scale(-1 1)"><Person sitter={them}/></g>
    <rect class="light" x="-520" y="30" width="1040" height="400"/>
    <rect x="-520" y="30" width="1040" height="400" fill="url(#seats-shadow)"/>
  </svg>
}

view Room() {
  <radialGradient id="seats-shadow" cy="0.55" r="0.62">
    <stop offset="0.5" stop-color="#0d0710" stop-opacity="0"/>
    <stop offset="1" stop-color="#0d0710" stop-opacity="0.92"/>
  </radialGradient>
  <radialGradient id="seats-glow">
    <stop offset="0" stop-color="#ffd98a" stop-opacity="1"/>
    <stop offset="1" stop-color="#ffd98a" stop-opacity="0"/>
  </radialGradient>
  <rect x="-520" y="30" width="1040" height="400" fill="#4a2c55"/>
  for seat in -3..3 {
    <rect x={seat * 190 + 8} y="128" width="174" height="200" rx="44" fill="#5c2444"/>
  }
  for stranger in [-475, -285, 475] {
    <path d="M{stranger - 62} 260q0 -112 44 -118a36 40 0 1 1 36 0q44 6 44 118z" fill="#35203f"/>
  }
  <path class="beam" d="M0 52L-420 -40H420Z"/>
  <circle class="lens" cy="54" r="5"/>
  for seat in -2..2 {
    <rect x={seat * 320 + 22} y="178" width="276" height="300" rx="62" fill="#7d1c33"/>
    <rect x={seat * 320 + 48} y="200" width="224" height="280" rx="46" fill="#93243d"/>
  }
}

view Armrest() {
  for x in [-320, 0, 320] {
    <g transform="translate({x} 0)">
      <path d="M-40 372H40V440H-40Z" fill="#22121b"/>
      <path d="M-30 304H30L54 366Q56 384 40 384H-40Q-56 384 -54 366Z" fill="#211a2c"/>
      <path d="M-30 304H30L53 362Q54 372 42 372H-42Q-54 372 -53 362Z" fill="#3d3452"/>
    </g>
  }
}

view Popcorn() {
  for kernel in 0..9 {
    <circle
      cx={kernel * 7 - 28}
      cy={264 - kernel * 5 % 3 * 4 - min(kernel, 8 - kernel) * 2}
      r="8"
      fill="#ffeeb8"
      stroke="#e7c070"
    />
  }
  <path d="M-34 266H34L25 324H-25Z" fill="#fff6e8"/>
  <path d="M-34 266h12l6 58h-9zM-7 266h14l-2 58h-10zM34 266h-12l-6 58h9z" fill="#d9303f"/>
}

view Person(sitter: Sitter) {
  live slant = arm.slant(sitter.pose.posture)

  <g
    class="body posture-{sitter.pose.posture.name} hand-{sitter.pose.hand.name}"
    style.transform-origin="{arm.hip.x}px {arm.hip.y}px"
    style.transform="translateX({@slant.slide}px) rotate({@slant.degrees}deg)"
  >
    <g class="mood {sitter.expression.name}">
      <g transform="translate(-160 154)">
        <g class="neck">
          <Head
            look={sitter.look}
            expression={sitter.expression}
            is_looking={sitter.pose.is_looking}
          />
        </g>
      </g>
      <path
        class="sweater"
        d="M-230 460L-232 268Q-230 230 -180 222Q-160 242 -140 222Q-90 230 -88 268L-90 460Z"
      />
      <g transform="translate({2.0 * arm.hip.x} 0) scale(-1 1)">
        <Arm look={sitter.look} pose={Pose { posture: sitter.pose.posture }}/>
      </g>
      <Arm look={sitter.look} pose={sitter.pose}/>
    </g>
  </g>
}

view Arm(look: Look, pose: Pose) {
  live bend = arm.bend(pose)

  <g
    class="joint"
    style.transform="translate({arm.shoulder.x}px, {arm.shoulder.y}px) rotate({@bend.upper}deg)"
  >
    <path class="sleeve" d="M0 0H{arm.upper_length}"/>
    <g class="joint" style.transform="translateX({arm.upper_length}px) rotate({@bend.elbow}deg)">
      <g transform="translate({arm.lower_length} 0)" fill={look.skin.tone} stroke={look.skin.shade}>
        <path class="hand" d="M-24 -10Q-12 -24 -2 -22Q3 -18 -6 -12H10Q18 -10 18 0T10 13H-24Z"/>
        <path d="M5 -4H17M5 4H17"/>
      </g>
      <path class="sleeve" d="M0 0H{arm.lower_length - 34.0}"/>
    </g>
  </g>
}
