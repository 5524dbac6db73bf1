// One shot of the film, as it looks on the screen.
import ../rules/film { Shot }
import ../rules/script { Genre, Staging }
import ./backdrop { Backdrop, Ground }
import ./cast { Hero, Monster, Sidekick }

pub view Picture(genre: Genre, shot: Shot) {
  <svg
    class="picture genre-{genre.name} staging-{shot.staging.name}"
    viewBox="0 16 960 400"
    preserveAspectRatio="xMidYMid slice"
    aria-hidden="true"
  >
    <linearGradient id="film-sky" x2="0" y2="0.8">
      <stop class="zenith" offset="0"/>
      <stop class="horizon" offset="1"/>
    </linearGradient>
    <g class="frame" class.mirrored={shot.is_mirrored}>
      <Backdrop genre={genre}/>
      <rect class="wash" x="-40" y="-20" width="1040" height="440"/>
      <Ground/>
      <Action genre={genre} staging={shot.staging}/>
    </g>
  </svg>
}

view Action(genre: Genre, staging: Staging) {
  match staging {
    :pounce => <Pounce genre={genre}/>
    :loom => <Loom genre={genre}/>
    :creep => <Creep/>
    :run => <Run genre={genre}/>
    :pratfall => <Pratfall/>
    :party => <Party genre={genre}/>
    :lecture => <Lecture/>
    :trek => <Trek/>
    :moonlight => <Moonlight/>
    :stillness => <At x={480} size={0.35}><Hero/></At>
  }
}

// Stands something on the ground.
view At(children: view(), x: Int, y: Int = 312, size: F64 = 1.15, faces_left: Bool = false) {
  <g transform="translate({x} {y}) scale({if faces_left { -size } else { size }} {size})">
    children()
  </g>
}

view Pounce(genre: Genre) {
  for ray in 0..14 {
    <path class="ray" d="M480 190L1100 150V230Z" transform="rotate({ray * 360 / 14} 480 190)"/>
  }
  <g class="lunge"><At x={480} y={490} size={2.3}><Monster genre={genre}/></At></g>
}

view Loom(genre: Genre) {
  <path class="bolt" d="M300 0L262 90L292 86L240 190L326 64L294 68L336 0Z"/>
  <g class="rise"><At x={590} y={325} size={1.2}><Monster genre={genre}/></At></g>
  <g class="tremble">
    <At x={310} size={0.95} faces_left={true}><Hero/></At>
    <At x={370} size={0.95} faces_left={true}><Sidekick/></At>
  </g>
}

view Creep() {
  <g class="tiptoe">
    <ellipse class="torch" cx="330" cy="240" rx="100" ry="110"/>
    <path class="torch" d="M378 215L680 150V300Z"/>
    <At x={330}><Hero gait={:walking}/></At>
  </g>
  <path class="watcher" d="M728 186l26 12q-24 10 -26 -12zM796 186l-26 12q24 10 26 -12z"/>
}

view Run(genre: Genre) {
  <path class="speed" d="M60 110h180M400 80h240M720 150h200M300 170h120M640 230h260M20 250h140"/>
  <g class="gallop"><At x={270} size={1.0}><Monster genre={genre}/></At></g>
  <At x={530}><Sidekick gait={:running}/></At>
  <At x={650}><Hero gait={:running}/></At>
}

view Pratfall() {
  <At x={330}><Hero/></At>
  <path fill="#ffe14d" d="M478 311q16 -6 20 -26q6 18 26 26q-16 2 -24 -8q-6 10 -22 8z"/>
  <At x={520}><g class="tumble"><Sidekick gait={:running}/></g></At>
  for star in 0..3 {
    <path
      class="dazed"
      d="M0 -14L4 -4L14 0L4 4L0 14L-4 4L-14 0L-4 -4Z"
      transform="translate({410 + star * 36} {150 - star % 2 * 26})"
    />
  }
}

view Party(genre: Genre) {
  <At x={480} size={1.0}><g class="dance"><Monster genre={genre} is_harmless={true}/></g></At>
  <At x={270}><Hero/></At>
  <At x={690} faces_left={true}><Sidekick/></At>
  for piece in 0..28 {
    <rect
      class="confetti"
      x={180 + piece * 131 % 600}
      y={40 + piece * piece * 53 % 220}
      width="9"
      height="6"
      fill="hsl({piece * 47 % 360} 90% 68%)"
    />
  }
}

view Lecture() {
  <path class="easel" d="M520 312L545 230M660 312L635 230"/>
  <rect x="490" y="115" width="200" height="125" rx="4" fill="#d9d6cc"/>
  <path class="chart" d="M510 132V222H672M518 192L550 189L580 193L615 190L665 191"/>
  <At x={430}><Sidekick/></At>
  <At x={280}><g class="nod"><Hero/></g></At>
}

view Trek() {
  <g class="plod">
    <At x={400} size={0.45}><Sidekick gait={:walking}/></At>
    <At x={445} size={0.45}><Hero gait={:walking}/></At>
  </g>
}

view Moonlight() {
  <circle cx="480" cy="205" r="135" fill="#ffe9df"/>
  <Ground/>
  <At x={415} size={1.35}><g class="swoon"><Hero/></g></At>
  <At x={548} size={1.35} faces_left={true}><g class="swoon"><Sidekick/></g></At>
}
