// The landscape behind every shot of a film. The picture is 960 by 400, and the ground is at 310.
import ../rules/script { Genre }

pub view Backdrop(genre: Genre) {
  <rect x="-40" y="-20" width="1040" height="440" fill="url(#film-sky)"/>
  for star in 0..36 {
    <circle class="star" cx={star * 263 % 960} cy={20 + star * star * 37 % 190} r={1 + star % 2}/>
  }
  match genre {
    :manor => <Manor/>
    :space => <Planet/>
    :sea => <Coast/>
    :mountain => <Peaks/>
  }
}

pub view Ground() {
  <path class="ground" d="M-40 304Q200 316 480 309T1000 306V420H-40Z"/>
}

view Manor() {
  <circle class="moon" cx="770" cy="120" r="58"/>
  <path class="far" d="M-40 270Q150 215 380 265T760 225T1000 250V330H-40Z"/>
  <path
    class="near"
    d="M690 315V205L730 165L760 195V150L785 88L810 150V195H850L880 160L915 205V315Z"
  />
  <path
    class="lit"
    d="M778 160h14v22h-14zM718 220h14v22h-14zM872 220h14v22h-14zM800 245h14v22h-14z"
  />
  <path
    class="branches"
    d="M90 315Q105 230 85 170L50 125M88 180L135 130L175 122M135 130L140 90M98 235L150 200M70 150L25 150"
  />
}

view Planet() {
  <circle class="moon" cx="770" cy="135" r="70"/>
  <ellipse class="ring" cx="770" cy="135" rx="128" ry="20" transform="rotate(-16 770 135)"/>
  <path
    class="far"
    d="M-40 280L70 235L150 270L300 245L420 285L600 250L720 280L880 238L1000 275V330H-40Z"
  />
  <path class="near" d="M70 315L95 255Q85 160 125 100Q165 160 155 255L180 315L145 285H105Z"/>
  <circle class="lit" cx="125" cy="175" r="11"/>
}

view Coast() {
  <circle class="moon" cx="170" cy="125" r="52"/>
  <rect class="far" x="-40" y="245" width="1040" height="80"/>
  <path class="ring" d="M130 258h80M148 272h50M120 286h60M420 266h50M560 280h70"/>
  <path class="beam" d="M820 122L330 60V170Z"/>
  <path
    class="near"
    d="M720 315L760 262H792L803 138H796L806 130V112L820 94L834 112V130L844 138H837L848 262H890L940 315Z"
  />
  <rect class="lit" x="810" y="114" width="20" height="16"/>
}

view Peaks() {
  <circle class="moon" cx="590" cy="105" r="42"/>
  <path class="far" d="M-40 290L150 105L290 250L400 165L540 280L800 80L1000 260V330H-40Z"/>
  <path
    class="moon"
    d="M150 105L196 153L168 146L150 166L132 144L103 151ZM800 80L858 132L822 126L802 150L778 124L735 130Z"
  />
  <path
    class="near"
    d="M30 315L62 225L94 315ZM80 315L120 200L160 315ZM790 315V272L835 238L880 272V315Z"
  />
  <rect class="lit" x="826" y="272" width="18" height="18"/>
}
