// The land that the animals stand in. Each piece has the ground at y = 0.
import ../rules/world { Hour }

pub table Sky | high: Literal | low: Literal | sun: Literal | sun_y: Int | hills: Literal
    | grass: Literal {
  dawn  | "#f3b9a0" | "#fde9b8" | "#fff6dc" | -95  | "#dba982" | "#b9ab55"
  noon  | "#9fd3d6" | "#f7f0c9" | "#fff8d6" | -290 | "#b7c692" | "#c2b556"
  dusk  | "#8a5a8c" | "#f6a55f" | "#ffd98a" | -85  | "#a9666a" | "#96864a"
  rain  | "#8fa6b3" | "#d5dfd8" | "#dbe3df" | -150 | "#93aa9f" | "#93a561"
  night | "#17213f" | "#3a4675" | "#fdf3cf" | -230 | "#2b3560" | "#3b4f4c"
}

pub fn sky_at(hour: Hour) -> Sky {
  match hour {
    :dawn => :dawn
    :noon => :noon
    :dusk => :dusk
  }
}

// This reaches far past a drawing's own box, so that it fills a window of any shape.
pub view Backdrop(sky: Sky, sun_x: Int, sun_size: Int = 60) {
  <linearGradient id="sky" gradientUnits="userSpaceOnUse" x1="0" y1="-280" x2="0" y2="-30">
    <stop offset="0" stop-color={sky.high}/>
    <stop offset="1" stop-color={sky.low}/>
  </linearGradient>
  <rect x="-3000" y="-1000" width="7000" height="1000" fill="url(#sky)"/>
  <circle cx={sun_x} cy={sky.sun_y} r={sun_size} fill={sky.sun}/>
  if sky == :night {
    for i in 0..60 {
      <circle
        cx={i * 397 % 1600 - 300}
        cy={-90 - i * i * 71 % 263}
        r={1 + i % 2}
        fill="#fdf3cf"
        opacity="0.7"
      />
    }
  }
  for i in -4..6 {
    <path
      transform="translate({i * 700} 0)"
      d="M-1-45Q110-95 230-58T450-62Q590-105 701-45V0H-1Z"
      fill={sky.hills}
    />
    <Acacia x={i * 700 + 470} color={sky.hills}/>
  }
  <rect x="-3000" y="-26" width="7000" height="400" fill={sky.grass}/>
  for i in -30..60 {
    <path
      transform="translate({i * 61} {i * i % 7 * 6 - 14})"
      d="M0 0l-5-11 6 6 2-12 3 12 6-7-4 12Z"
      fill="#000"
      opacity="0.1"
    />
  }
}

view Acacia(x: Int, color: Literal) {
  <path
    transform="translate({x} -62)"
    d="M-3 0l1-26-16-16h-26q14-22 46-20t44 20h-26l-16 16 1 26ZM2-32l10-10h-22Z"
    fill={color}
    fill-rule="evenodd"
  />
}

pub view Rain() {
  <g class="rain" stroke="#fff" stroke-width="2" stroke-linecap="round" opacity="0.55">
    for i in -30..110 {
      <path d="M{i * 19} {i * i * 37 % 300 - 330}l-5 16m-40 130l-5 16"/>
    }
  </g>
}

pub view Baobab() {
  <g class="cutout">
    <path
      d="M-40 0Q-24-60-28-112L-66-146l8-8 38 24-4-38h14l8 36 26-36 11 7-18 35 42-18 5 10-38 26Q24-60 42 0Z"
      fill="#93603f"
    />
    <path
      d="M-104-146q2-28 42-28q14-22 46-16q30-14 58 4q58-2 60 42q-34 10-54-8q-26 4-44-10q-24 6-40 2q-24 22-68 14Z"
      fill="#5f8a4a"
    />
    <path d="M-10 0v-26a11 11 0 0 1 22 0v26Z" fill="#5d3a25"/>
  </g>
}

pub view Anthill() {
  <g class="cutout">
    <path
      d="M-56 0Q-40-20-34-56q6-12 12 2Q-14-104-4-108Q8-100 12-62q8-22 16-8Q34-24 56 0Z"
      fill="#c06b3c"
    />
    <path d="M-16 0v-16a14 14 0 0 1 28 0v16Z" fill="#5d2f1c"/>
  </g>
}

pub view Ford() {
  <path d="M-8-26Q-50-12-36 4T-96 60H70Q84 22 40 4T26-26Z" fill="#69b1bd"/>
  <path
    class="cutout"
    d="M-42 18a13 7 0 1 1 1 0ZM-8 22a14 7 0 1 1 1 0ZM28 20a12 6 0 1 1 1 0Z"
    fill="#ddd3bd"
  />
}

pub view Wallow() {
  <ellipse cy="4" rx="170" ry="22" fill="#7d5a3e"/>
  <ellipse cy="3" rx="146" ry="14" fill="#97704d"/>
  <g class="cutout" stroke-linecap="round" fill="none">
    <path
      d="M150 0q2-50-8-92M164 2q4-60 10-110M178 4q8-36 22-70"
      stroke="#4f7d43"
      stroke-width="3.5"
    />
    <path d="M143-88l-5-20M174-106l2-22M199-64l7-17" stroke="#6a3f27" stroke-width="9"/>
  </g>
}

pub view Heart(x: Int, y: Int) {
  <path
    class="drift"
    transform="translate({x} {y})"
    d="M0 12C-24-4-10-20 0-8C10-20 24-4 0 12Z"
    fill="#e8566f"
  />
}

pub view Steam(x: Int, y: Int) {
  <path
    class="drift"
    transform="translate({x} {y})"
    d="M-14 8a8 8 0 0 1-1-16a11 11 0 0 1 21-3a10 10 0 1 1 6 19Z"
    fill="#fffaf0"
  />
}
