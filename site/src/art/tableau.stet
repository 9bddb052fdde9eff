// The large pictures: one for the cover, and one for each ending.
import ../rules/ending { Ending }
import ../rules/game { Game }
import ../rules/world { Giant }
import ./animals { Figure, Hare }
import ./face { Mood }
import ./scenery { Anthill, Backdrop, Baobab, Heart, Sky, Steam, Wallow, sky_at }

pub view Tableau(game: Game, ending: Ending) {
  sky = sky_at(game.elephant.plan.hour else :noon)
  first_out = if game.elephant.plan.outing(game.today) is none {
    Giant.hippo
  } else {
    Giant.elephant
  }

  <Stage label={ending.title}>
    match ending {
      :tug_of_war => <TugOfWar sky={sky}/>
      :friends => <Friends sky={sky}/>
      :tea => <Tea/>
      :moon => <Moon giant={first_out}/>
      :unmasked => <Unmasked/>
      :forgotten => <Forgotten/>
    }
  </Stage>
}

pub view Frontispiece() {
  <Stage label="Hare, with scissors, between Elephant and Hippo">
    <Backdrop sky={:dawn} sun_x={550} sun_size={115}/>
    <g transform="translate(20 -14) scale(1.2)"><Baobab/></g>
    <g transform="translate(920 10)"><Wallow/></g>
    <g transform="translate(170 20) scale(0.95)"><Figure giant={:elephant} mood={:doubtful}/></g>
    <g transform="translate(930 16) scale(-1 1)"><Figure giant={:hippo} mood={:calm}/></g>
    <g transform="translate(540 30) scale(1.45)"><Hare has_scissors/></g>
    <path
      d="M335-150Q400-215 480-130M620-130Q690-205 755-150"
      fill="none"
      stroke="#93603f"
      stroke-width="2.5"
      stroke-dasharray="2 9"
      stroke-linecap="round"
    />
    <Airmail x={405} tilt={10} paper="#e8eff8"/>
    <Airmail x={690} tilt={-10} paper="#fce6e0"/>
  </Stage>
}

view Airmail(x: Int, tilt: Int, paper: Literal) {
  <g class="cutout bob" transform="translate({x} -176) rotate({tilt})">
    <rect x="-28" y="-18" width="56" height="36" fill={paper}/>
    <path d="M-28-18L0 4L28-18" fill="none" stroke="#93603f" stroke-width="1.5"/>
    <circle cy="4" r="5" fill="#c8452b"/>
  </g>
}

view Stage(label: Str, children: view()) {
  <svg
    class="stage"
    viewBox="0 -345 1100 400"
    preserveAspectRatio="xMidYMax meet"
    role="img"
    aria-label={label}
  >
    children()
  </svg>
}

// The giants face each other, each this far from the middle.
view Pair(apart: Int, mood: Mood, lean: Int = 0) {
  <g transform="translate({550 - apart} 14) rotate({-lean} -100 0)">
    <Figure giant={:elephant} mood={mood}/>
  </g>
  <g transform="translate({550 + apart} 14) scale(-1 1) rotate({-lean} -100 0)">
    <Figure giant={:hippo} mood={mood}/>
  </g>
}

// The dashes are the twist of its strands.
view Rope(d: Literal) {
  <g class="cutout" fill="none" stroke-width="8">
    <path d={d} stroke="#dcb068" stroke-linecap="round"/>
    <path d={d} stroke="#96652e" stroke-dasharray="3 8"/>
  </g>
}

view TugOfWar(sky: Sky) {
  <Backdrop sky={sky} sun_x={550} sun_size={150}/>
  <g class="heave">
    <Pair apart={370} mood={:cross} lean={6}/>
    <Rope d="M282-128L768-90"/>
    <Steam x={385} y={-262}/>
    <Steam x={770} y={-205}/>
  </g>
  <g class="cutout">
    <path
      d="M425 20q-34-50 8-78q-22-62 34-78q8-62 66-52q54-24 78 30q60 10 46 72q46 40 16 106Z"
      fill="#4f7d43"
    />
    <path d="M470 22q-22-50 26-62q10-50 56-36q52-6 52 44q36 14 22 54Z" fill="#679550"/>
  </g>
  <g transform="translate(552 -186)"><Hare/></g>
}

view Friends(sky: Sky) {
  <Backdrop sky={sky} sun_x={550} sun_size={150}/>
  <Pair apart={192} mood={:fond}/>
  <Rope d="M150 36Q400 20 550 42C440 14 510-4 550 14C590-4 660 14 550 42Q700 20 950 36"/>
  <Heart x={550} y={-200}/>
  <Heart x={585} y={-240}/>
  <Heart x={535} y={-275}/>
  <g transform="translate(990 22) scale(-1 1)"><Hare is_worried/></g>
}

view Tea() {
  <Backdrop sky={:noon} sun_x={900}/>
  <g transform="translate(560 -16) scale(1.7)"><Anthill/></g>
  <Pair apart={320} mood={:fond}/>
  <g transform="translate(480 26)"><Hare/></g>
  <g class="cutout" transform="translate(590 26)">
    <path d="M-8 0v-40h16v40Z" fill="#6a4528"/>
    <path d="M-66-46h132l6 22q-18 10-36 0q-18 10-36 0q-18 10-36 0q-18 10-36 0Z" fill="#fffaf0"/>
    <path
      d="M-42-46q-12-34 14-36q26 2 14 36ZM-16-62l16-14 3 4-16 22ZM-32-82a4 4 0 1 1 8 0Z"
      fill="#3b5ea8"
    />
    <path d="M14-46v-22h40v22Z" fill="#e9b872"/>
    <path
      d="M12-62v-9h44v9q-6 6-11 0q-6 6-11 0q-6 6-11 0q-6 6-11 0ZM29-73a5 5 0 1 1 10 0Z"
      fill="#e8566f"
    />
  </g>
  <Heart x={420} y={-215}/>
  <Heart x={700} y={-190}/>
}

view Moon(giant: Giant) {
  <Backdrop sky={:night} sun_x={820} sun_size={88}/>
  <g class="flung" transform="translate(830 -176) rotate(-12) scale(0.9)"><Hare is_worried/></g>
  <g transform="translate(240 14)"><Figure giant={giant} mood={:calm}/></g>
  <Rope d="M412-52Q450 40 560 26T700 24Q760 20 770-20"/>
}

view Unmasked() {
  <Backdrop sky={:dusk} sun_x={800} sun_size={90}/>
  <g transform="translate(150 4)"><Figure giant={:elephant} mood={:cross}/></g>
  <g transform="translate(400 30)"><Figure giant={:hippo} mood={:cross}/></g>
  <Steam x={375} y={-250}/>
  <Steam x={600} y={-150}/>
  for i in 0..9 {
    <rect
      class="cutout"
      transform="translate({630 + i * 28} {-40 - i * 67 % 170}) rotate({i * 53 % 90 - 45})"
      width="46"
      height="12"
      fill={if i % 2 == 0 { "#e8eff8" } else { "#fce6e0" }}
    />
  }
  <g class="bolt">
    <g transform="translate(950 10) rotate(22)"><Hare is_worried has_scissors/></g>
  </g>
}

view Forgotten() {
  <Backdrop sky={:night} sun_x={260} sun_size={46}/>
  <g transform="translate(670 -10) scale(1.6)"><Anthill/></g>
  <Rope d="M130 30Q260 0 380 28T640 30T980 24"/>
  <g transform="translate(520 14) scale(-1.3 1.3)"><Hare is_worried/></g>
}
