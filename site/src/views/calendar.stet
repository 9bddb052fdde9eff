// The days of the tale, with their weather and markets.
import icons { Icon }
import ../rules/knowledge { Almanac }
import ../rules/world { Day, day_name }

pub view Calendar(almanac: Almanac, today: Day) {
  <ol class="calendar" aria-label="The week">
    for day in world.sunday..=almanac.last_day {
      is_wet = almanac.rainy_days.has(day)
      <li class.past={day < today} aria-current={if day == today { "date" } else { "false" }}>
        <b>{day_name(day).first_bytes(3)}</b>
        <span class="signs">
          <Icon name={if is_wet { icons.cloud_rain } else { icons.sun }}/>
          <span class="word">
            if is_wet { "wet" } else { "dry" }
          </span>
          if almanac.market_days.has(day) {
            <Icon name={icons.shopping_basket}/>
            <span class="word">"market"</span>
          }
        </span>
      </li>
    }
  </ol>
}
