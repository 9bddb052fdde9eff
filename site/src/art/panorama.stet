// The riverbank on this morning, with each giant's mood and the rope that it has agreed to.
import ../rules/game { Game }
import ../rules/reader { Reader }
import ../rules/world { Place }
import ./animals { Figure, Hare }
import ./face { mood_of }
import ./scenery { Anthill, Backdrop, Baobab, Ford, Heart, Rain, Sky, Steam, Wallow }

// Where each place's signpost stands.
table signpost_x(place: Place) -> Int {
  :baobab  => 70
  :anthill => 560
  :ford    => 900
  :wallow  => 1370
}

pub view Panorama(game: Game) {
  is_wet = game.tale.almanac.rainy_days.has(game.today)

  <svg
    class="panorama"
    viewBox="0 -185 1440 215"
    preserveAspectRatio="xMidYMax meet"
    aria-hidden="true"
  >
    <Backdrop sky={if is_wet { Sky.rain } else { Sky.dawn }} sun_x={790} sun_size={52}/>
    <g transform="translate(130 -10) scale(0.82)"><Baobab/></g>
    <g transform="translate(632 -6) scale(0.9)"><Anthill/></g>
    <g transform="translate(975 0)"><Ford/></g>
    <g transform="translate(1230 0) scale(0.85)"><Wallow/></g>
    <g transform="translate(290 10) scale(0.72)"><GiantOnBank reader={game.elephant}/></g>
    <g transform="translate(1220 6) scale(-0.76 0.76)"><GiantOnBank reader={game.hippo}/></g>
    <g transform="translate(712 12) scale(0.85)">
      <Hare has_scissors is_worried={not game.is_spotless()}/>
    </g>
    for place in Place.all key place { <Signpost place={place} game={game}/> }
    if is_wet { <Rain/> }
  </svg>
}

view GiantOnBank(reader: Reader) {
  <Figure giant={reader.giant} mood={mood_of(reader)}/>
  if reader.is_cross() { <Steam x={222} y={-178}/> <Steam x={254} y={-204}/> }
  if reader.is_fond() { <Heart x={205} y={-178}/> <Heart x={238} y={-204}/> }
}

// Each place has a rope, and flies the flag of any giant who has agreed to come there.
view Signpost(place: Place, game: Game) {
  <g class="cutout" transform="translate({signpost_x(place)} 14)" data-place={place.name}>
    <path d="M0 0V-46" stroke="#6a4528" stroke-width="5"/>
    <path
      d="M-2-8h6M-4-3h8q22 2 22-3t-12-2"
      fill="none"
      stroke="#f0dca4"
      stroke-width="4"
      stroke-linecap="round"
    />
    if game.elephant.plan.rope == place {
      <path
        class="flag elephant"
        d="M-3-46V-98L-44-84L-3-70"
        fill="#3b5ea8"
        stroke="#27304a"
        stroke-width="2"
      />
    }
    if game.hippo.plan.rope == place {
      <path
        class="flag hippo"
        d="M3-46V-98L44-84L3-70"
        fill="#d1568a"
        stroke="#68233f"
        stroke-width="2"
      />
    }
    <rect x="-37" y="-50" width="74" height="24" rx="2" fill="#fbf2dc"/>
    <text y="-33" text-anchor="middle">{place.name}</text>
  </g>
}
