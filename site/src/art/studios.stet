// What each painter puts behind a sitter and round its neck, so that a hand is known at a glance.
import ../rules/houses { Painter }
import ../rules/looks { Looks }
import ./anatomy

// The gradients that every picture shares. The page draws this once.
pub view Pigments() {
  <svg class="sr-only" aria-hidden="true">
    <defs>
      <radialGradient id="sheen" cx=".62" cy=".22" r=".95">
        <stop offset="0" stop-color="#fff" stop-opacity=".2"/>
        <stop offset=".5" stop-color="#fff" stop-opacity="0"/>
        <stop offset="1" stop-color="#2a1204" stop-opacity=".32"/>
      </radialGradient>
      <radialGradient id="varnish" cx=".55" cy=".4" r=".8">
        <stop offset=".45" stop-color="#e0a030" stop-opacity=".05"/>
        <stop offset="1" stop-color="#241002" stop-opacity=".5"/>
      </radialGradient>
      <linearGradient id="dawn" x2="0" y2="1">
        <stop offset="0" stop-color="#9dbfd6"/>
        <stop offset=".75" stop-color="#f6d9d6"/>
      </linearGradient>
      <linearGradient id="dusk" x2="0" y2="1">
        <stop offset="0" stop-color="#3f6f9c"/>
        <stop offset=".65" stop-color="#e9dcae"/>
      </linearGradient>
    </defs>
  </svg>
}

pub view Backdrop(painter: Painter) {
  match painter {
    :houndbein => {
      <rect width="240" height="300" fill="#2f7470"/>
      <text x="226" y="26" text-anchor="end" font-size="10" letter-spacing="1.5" fill="#e6c36a">
        "ÆTATIS · SVÆ · I"
      </text>
      <Cushion color="#7c1f25"/>
    }
    :van_tyke => {
      <rect width="240" height="300" fill="#8d9088"/>
      <path d="M 186 0 h 40 v 236 h 7 v 40 h -54 v -40 h 7 Z" fill="#b4b09f"/>
      <path
        d="M 195 0 v 236 m 11 0 V 0 m 11 0 v 236 M 179 243 h 54"
        stroke="#85826f"
        stroke-width="2"
      />
      <path d="M 0 0 H 170 Q 130 50 44 96 Q 40 190 0 250 Z" fill="#8e1f2b"/>
      <path
        d="M 130 0 Q 96 48 36 92 M 80 0 Q 62 50 28 90 M 30 0 Q 30 50 18 90 M 28 108 Q 24 170 4 220"
        fill="none"
        stroke="#5e101a"
        stroke-width="5"
        stroke-linecap="round"
      />
      <Cushion color="#2c4470"/>
    }
    :perrazquez => {
      <rect width="240" height="300" fill="#8a7654"/>
      <path d="M 240 0 V 150 L 60 300 H 0 V 190 L 150 0 Z" fill="#bfa572" opacity=".55"/>
      <Cushion color="#a3262a"/>
    }
    :le_bark => {
      <rect width="240" height="300" fill="url(#dawn)"/>
      <path
        d="M 150 52 a 16 16 0 0 1 26 -16 a 22 22 0 0 1 42 4 a 12 12 0 0 1 12 12 Z M -10 150 a 18 18 0 0 1 26 -20 a 16 16 0 0 1 30 20 Z"
        fill="#fff"
        opacity=".65"
      />
      <path
        d="M 150 280 a 30 30 0 0 1 26 -52 a 28 28 0 0 1 40 -28 a 26 26 0 0 1 30 -10 V 280 Z"
        fill="#83a382"
      />
      for i, (x, y) in [(190, 238), (214, 216), (226, 246), (205, 258), (234, 205)] key i {
        <circle cx={x} cy={y} r="5" fill="#eb92a6" stroke="#f8d2da" stroke-width="2.5"/>
      }
      <Cushion color="#d9819a"/>
    }
    :cagnoleschi => {
      <rect width="240" height="300" fill="url(#dusk)"/>
      <path d="M 0 200 L 30 178 L 90 204 L 170 186 L 200 168 L 240 192 V 300 H 0 Z" fill="#7d9a9c"/>
      <path d="M 0 226 Q 70 200 140 228 T 240 214 V 300 H 0 Z" fill="#6d7f45"/>
      <path
        d="M 205 232 q -9 -30 0 -58 q 9 28 0 58 M 221 226 q -7 -22 0 -42 q 7 20 0 42"
        fill="#2f452c"
      />
      <Cushion color="#b9862c"/>
    }
  }
}

pub view Cushion(color: Literal) {
  <rect y="272" width="240" height="28" fill="#38241a"/>
  <path
    d="M 14 266 Q 110 252 200 266 Q 192 278 202 291 Q 110 300 12 291 Q 22 278 14 266 Z"
    fill={color}
  />
  <path
    d="M 12 291 Q 110 300 202 291 m 0 0 l 6 7 M 12 291 l -6 7"
    fill="none"
    stroke="#e6c36a"
    stroke-width="2.5"
    stroke-linecap="round"
  />
  <ellipse cx="104" cy="277" rx="76" ry="5" opacity=".25"/>
}

// A round cap on dashes of no length makes a row of beads.
pub view Finery(painter: Painter, looks: Looks) {
  live neckline = anatomy.neckline(looks)

  <g fill="none" stroke-linecap="round">
    match painter {
      :houndbein => {
        <path d={@neckline} stroke="#7a5410" stroke-width="8" stroke-dasharray="3 5"/>
        <path d={@neckline} stroke="#edc65a" stroke-width="5.5" stroke-dasharray="3 5"/>
        <circle
          cx={anatomy.throat_x(looks) - 14}
          cy="177"
          r="6"
          fill="#b3202c"
          stroke="#edc65a"
          stroke-width="3"
        />
      }
      :van_tyke => {
        <path
          d={@neckline}
          stroke="#6d7686"
          stroke-width="15"
          stroke-dasharray="0 11"
          transform="translate(0 5)"
        />
        <path
          d={@neckline}
          stroke="#fff"
          stroke-width="13"
          stroke-dasharray="0 11"
          transform="translate(0 5)"
        />
        <path d={@neckline} stroke="#2c4470" stroke-width="7"/>
      }
      :perrazquez => {
        <path d={@neckline} stroke="#6b6257" stroke-width="22"/>
        <path d={@neckline} stroke="#fffdf6" stroke-width="20"/>
        <path
          d={@neckline}
          stroke="#b5ac9c"
          stroke-width="20"
          stroke-dasharray="1 4"
          stroke-linecap="butt"
        />
      }
      :le_bark => {
        <path d={@neckline} stroke="#5f97cf" stroke-width="7"/>
        <path
          d="M 0 0 q -20 -14 -16 8 Z q 20 -14 16 8 Z l -8 20 M 0 0 l 8 18"
          fill="#7fb2e3"
          stroke="#4a7fb8"
          stroke-width="2.5"
          stroke-linejoin="round"
          transform="translate({anatomy.throat_x(looks) - 4} 164)"
        />
      }
      :cagnoleschi => {
        <path d={@neckline} stroke="#77695a" stroke-width="8.5" stroke-dasharray="0 7.5"/>
        <path d={@neckline} stroke="#fffaf0" stroke-width="6.5" stroke-dasharray="0 7.5"/>
        <ellipse
          cx={anatomy.throat_x(looks) - 14}
          cy="177"
          rx="4"
          ry="6"
          fill="#1f7a5a"
          stroke="#edc65a"
          stroke-width="1.5"
        />
      }
    }
  </g>
}

// Where a real dog is seen, in plain daylight.
pub view Yard() {
  <rect width="240" height="300" fill="#e4e6d8"/>
  <path
    d="M 40 0 V 262 M 92 0 V 262 M 144 0 V 262 M 196 0 V 262"
    stroke="#d2d5c2"
    stroke-width="2"
  />
  <rect y="258" width="240" height="42" fill="#dcc388"/>
  <path
    d="M 10 284 l 22 -5 M 50 292 l 24 2 M 170 270 l 22 4 M 186 288 l 26 -7 M 120 293 l 20 -4 M 208 266 l 18 5 M 6 266 l 16 3"
    stroke="#b8964e"
    stroke-width="1.6"
    stroke-linecap="round"
  />
  <ellipse cx="104" cy="277" rx="74" ry="6" opacity=".16"/>
}
