// Links to a week: making one, and opening one. tales/link.stet has the form of their codes.
import router
import ./address
import ./night
import ./questions { may_replace_week, replace_week }
import ./rules/week { Week }
import ./save
import ./tales/link

const week_key = "week"
const week_prefix: Text = "&{week_key}="

// The router doesn't tell a bare `&week` from `&week=`, and only the second makes a link.
live link_code = if router.url.contains(week_prefix) { router.query(week_key) } else { none }
live linked_week = link.week_in(try address.chosen, try @link_code)

pub live has_bad_link =
  address.chosen is not none and @link_code is not none and @linked_week is none

// The link to the week that's on the desk. `site` is the page's origin.
pub fn link_to_desk(site: Str) -> Text {
  open = address.telling
  code = link.code_for(open, save.progress.week(open))
  "{site}{router.url.cut('?').0}{open.address()}{week_prefix}{code}"
}

// Without this, a reload would bring the link's week back over the player's later moves.
pub fn forget_link() { router.replace(address.telling.address()) }

// A link's week is taken in at once if the telling is untouched. Otherwise the player is asked.
task open_link {
  restart on address.chosen, @linked_week

  week = @linked_week else return
  open = address.telling
  if save.progress.week(open).as_played(open.tale()) != week {
    night.stop_reading()
    is_adopted =
      save.progress.week(open) == Week {} and save.change(open, it => it.adopt(open, week))
    if not is_adopted and await may_replace_week(open, "Open the link’s week in place of yours?") {
      replace_week(open, week)
    }
  }

  forget_link()
}
