// Which of Weaverbird's tellings is today's, by the player's own calendar.
import locale
import time
import ./address
import ./night
import ./tales/weaverbird/numbers { Number, number_on }

pub var number = read_calendar()

// A device that doesn't know its time zone goes by UTC.
fn read_calendar() -> Number {
  now = Clock.now()
  number_on(locale.local_date(now) else time.date(now))
}

// Midnight is on the minute in every zone. A timer can be late after the device has slept, so this
// also looks whenever the screen changes.
task follow_calendar {
  restart on address.chosen, night.being_read

  loop {
    @number = read_calendar()
    await sleep(1m - Duration.from_ms(Clock.now().ms().floor_mod(1m.ms())))
  }
}
