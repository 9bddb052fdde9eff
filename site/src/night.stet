// The reading: the night whose letters the player is watching the giants read.
import ./address
import ./play
import ./rules/game { Letters }
import ./rules/world { Day }

pub var being_read: Day? = none

var sent_when_reading_began: List<Letters> = []

pub fn start_reading(night: Day) {
  @being_read = night
  @sent_when_reading_began = play.game.letters_sent()
}

pub fn stop_reading() { @being_read = none }

// Another tab can take back or replace the letters that are being read.
task leave_outdated_reading {
  run while @being_read is not none and play.game.letters_sent() != @sent_when_reading_began

  stop_reading()
}

// The browser's Back button can leave a tale in the middle of a reading.
task leave_reading {
  restart on address.chosen

  stop_reading()
}
