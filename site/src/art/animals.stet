// The three animals, as paper cutouts. Each faces right, with its feet at the origin.
import ../rules/world { Giant }
import ./face { Eye, Mood }

pub view Figure(giant: Giant, mood: Mood) {
  <g class="cutout" data-giant={giant.name} data-mood={mood.name}>
    match giant {
      :elephant => <Elephant mood={mood}/>
      :hippo => <Hippo mood={mood}/>
    }
  </g>
}

pub view Portrait(giant: Giant, mood: Mood) {
  <svg
    class="portrait"
    viewBox={if giant == :elephant { "-5 -255 205 205" } else { "-205 -195 180 180" }}
    aria-hidden="true"
  >
    <g transform={if giant == :hippo { "scale(-1 1)" } else { "scale(1 1)" }}>
      <Figure giant={giant} mood={mood}/>
    </g>
  </svg>
}

view Elephant(mood: Mood) {
  <path d="M-78-80h40v74q0 6-6 6h-28q-6 0-6-6ZM44-90h36l-2 84q0 6-6 6h-24Z" fill="#6b7d9b"/>
  <path
    class="tail"
    d="M-112-125q-24 14-20 56"
    fill="none"
    stroke="#6b7d9b"
    stroke-width="6"
    stroke-linecap="round"
  />
  <path
    d="M-116-100C-122-165-62-190 0-185C50-185 86-160 86-105C86-62 55-46-10-46C-80-46-112-58-116-100Z"
    fill="#8b9dba"
  />
  <path
    d="M-114-100l6 94q0 6 6 6h32q6 0 6-6l8-80ZM10-90l4 84q0 6 6 6h32q6 0 6-6l8-90Z"
    fill="#8b9dba"
  />
  <path
    d="M-96 0a6 7 0 0 1 12 0ZM-81 0a6 7 0 0 1 12 0ZM26 0a6 7 0 0 1 12 0ZM41 0a6 7 0 0 1 12 0Z"
    fill="#f3ead8"
  />
  <g class="cutout">
    <circle cx="86" cy="-156" r="56" fill="#97a9c5"/>
    if mood == :cross {
      <path
        d="M118-176C140-162 158-163 163-188C167-206 160-222 168-236C174-245 190-239 186-228C182-215 195-198 190-174C182-132 140-114 104-120Z"
        fill="#97a9c5"
      />
    } else {
      <path
        d="M120-198C152-176 160-134 157-98C155-74 160-62 175-67C185-70 189-53 179-48C146-36 130-62 129-92C128-106 120-114 104-114Z"
        fill="#97a9c5"
      />
      <path
        d="M141-128l13-3M139-112l16-1M139-96h15"
        stroke="#7c8eac"
        stroke-width="2.5"
        stroke-linecap="round"
      />
    }
  </g>
  <path class="cutout" d="M104-122Q112-84 152-92Q126-100 121-128Z" fill="#fff6e0"/>
  <g class="cutout ear">
    <path
      d="M62-198C22-226-24-198-16-150C-10-112 24-88 48-106C66-120 74-168 62-198Z"
      fill="#7c8eac"
    />
    <path d="M52-186C24-204-8-186-3-152C2-124 24-108 40-119C53-129 59-164 52-186Z" fill="#d9aeb4"/>
  </g>
  <Eye x={108} y={-164} mood={mood} lid="#97a9c5"/>
  <circle
    cx="108"
    cy="-164"
    r="14"
    fill="#fff"
    fill-opacity="0.15"
    stroke="#e7b341"
    stroke-width="3"
  />
  <path d="M99-153q-16 34-24 44" fill="none" stroke="#e7b341" stroke-width="1.5"/>
  <g class="cutout" transform="translate(88 -208) rotate(8)">
    <path d="M-17-32h34l-3 30h12v7h-52v-7h12Z" fill="#27304a"/>
    <path d="M-15-11h30l-1 7h-28Z" fill="#c8452b"/>
  </g>
}

view Hippo(mood: Mood) {
  <path d="M-72-50h36v44q0 6-6 6h-24q-6 0-6-6ZM46-50h34v44q0 6-6 6h-22q-6 0-6-6Z" fill="#8d6486"/>
  <path
    class="tail"
    d="M-120-98q-16 4-16 24"
    fill="none"
    stroke="#8d6486"
    stroke-width="7"
    stroke-linecap="round"
  />
  <ellipse cx="-16" cy="-86" rx="110" ry="64" fill="#ad82a3"/>
  <path d="M-92-40Q-16-62 62-41Q-16-4-92-40Z" fill="#d8a5b4"/>
  <path
    d="M-110-70h50l-4 64q0 6-6 6h-28q-6 0-6-6ZM8-70h48l-3 64q0 6-6 6h-28q-6 0-6-6Z"
    fill="#ad82a3"
  />
  <path
    d="M-96 0a6 7 0 0 1 12 0ZM-81 0a6 7 0 0 1 12 0ZM21 0a6 7 0 0 1 12 0ZM36 0a6 7 0 0 1 12 0Z"
    fill="#f3ead8"
  />
  <path d="M-70-122a7 5 0 1 0 1 0ZM-46-134a5 4 0 1 0 1 0ZM-48-112a4 3 0 1 0 1 0Z" fill="#966c8e"/>
  <g class="cutout">
    <g class="ear">
      <circle cx="56" cy="-156" r="12" fill="#b98eae"/>
      <circle cx="56" cy="-157" r="6" fill="#e89aa8"/>
    </g>
    <circle cx="84" cy="-114" r="48" fill="#b98eae"/>
    <circle cx="108" cy="-146" r="17" fill="#b98eae"/>
    <path
      d="M84-88C84-116 116-122 140-124C176-128 192-108 190-82C188-52 160-42 130-44C100-46 84-62 84-88Z"
      fill="#d3a3bb"
    />
    <circle cx="148" cy="-121" r="11" fill="#d3a3bb"/>
    <circle cx="172" cy="-117" r="10" fill="#d3a3bb"/>
  </g>
  <path d="M149-124a4 5 0 1 0 1 0ZM173-120a3.5 5 0 1 0 1 0Z" fill="#6f456a"/>
  if mood == :cross {
    <path d="M104-62Q140-90 186-76Q170-52 104-62Z" fill="#6d2742"/>
    <path d="M134-60l5-17 7 17ZM160-62l5-16 6 13Z" fill="#fff6e0"/>
  } else {
    <path d="M134-70v11h11v-10ZM160-70v11h10v-13Z" fill="#fff6e0"/>
    <path
      d={if mood == :doubtful { "M104-68Q140-72 184-73" } else { "M102-84Q128-62 185-74" }}
      fill="none"
      stroke="#6f456a"
      stroke-width="3.5"
      stroke-linecap="round"
    />
  }
  <Eye x={106} y={-142} mood={mood} lid="#b98eae"/>
  <g class="cutout" transform="translate(76 -160) rotate(-14)">
    <ellipse rx="21" ry="5" fill="#4c9a62"/>
    <path
      d="M0-1Q-22-3-21-17Q-10-16-7-10Q-8-22 0-28Q8-22 7-10Q10-16 21-17Q22-3 0-1Z"
      fill="#fff1ee"
    />
    <circle cy="-6" r="4" fill="#f4c35a"/>
  </g>
}

pub view Hare(is_worried: Bool = false, has_scissors: Bool = false) {
  <g class="cutout">
    <circle cx="-25" cy="-17" r="10" fill="#fffaf0"/>
    <g class="ear">
      <path d="M-7-78C-24-98-26-128-17-134C-4-128 3-100 2-80Z" fill="#b9793f"/>
      <path d="M-5-86C-15-100-18-116-16-124C-8-116-4-102-3-86Z" fill="#f2b8a6"/>
    </g>
    <path d="M5-80C2-104 10-132 22-136C29-126 24-98 14-78Z" fill="#cd8d4e"/>
    <path d="M10-86C9-102 14-120 20-126C22-116 18-100 12-86Z" fill="#f2b8a6"/>
    <path d="M-22-6C-28-36-14-58 2-58C20-58 26-30 20-6Z" fill="#cd8d4e"/>
    <ellipse cx="9" cy="-26" rx="10" ry="17" fill="#fbe9cc"/>
    <path d="M-20 0q-4-10 10-10h12q10 2 10 10ZM10 0q0-9 10-9q13 1 13 9Z" fill="#b9793f"/>
    <path d="M12-52L-14-22" stroke="#b8431f" stroke-width="4"/>
    <path d="M-27-29h22v16q-11 4-22 0Z" fill="#b8431f"/>
    <path d="M-14-68C-14-86 16-90 24-74C36-66 28-52 8-52C-6-52-14-58-14-68Z" fill="#d99b5c"/>
    <path d="M19-56v7h7v-9Z" fill="#fffaf0"/>
    <circle cx="29" cy="-66" r="3.2" fill="#a83c4e"/>
    <circle cx="12" cy="-72" r="5.5" fill="#fffaf0"/>
    <circle cx="13.5" cy="-71.5" r={if is_worried { 1.8 } else { 3.0 }} fill="#2b2230"/>
    <path
      d={if is_worried { "M5-79L16-83M10-57Q17-61 26-58" } else { "M5-80L18-77M8-62Q15-54 26-58" }}
      fill="none"
      stroke="#5b3a1e"
      stroke-width="1.8"
      stroke-linecap="round"
    />
    <path d="M6-42L30-38" stroke="#b9793f" stroke-width="8" stroke-linecap="round"/>
    if has_scissors { <Scissors/> }
  </g>
}

view Scissors() {
  <g transform="translate(44 -46) rotate(-30)">
    for name in ["upper", "lower"] {
      <g transform={if name == "upper" { "scale(1 1)" } else { "scale(1 -1)" }}>
        <path d="M-8 5L30-13Q16 1-5 8Z" fill="#e9eef2"/>
        <circle cx="-11" cy="8" r="5" fill="none" stroke="#b8431f" stroke-width="3"/>
      </g>
    }
  </g>
}
