import clock { FakeClock }
import test_tabs { BrowserTab, css, open_blank_tab, wait }
import ./driving { open_save, play_days, post, show_all_hints }
import ./tales/tellings

with test_tabs

fn clock_at(moment: Str) -> FakeClock {
  FakeClock { ms: (time.parse(moment) else panic("{moment} isn't a moment")).ms() }
}

fn open_cover(zone: Str) -> BrowserTab {
  tab = open_blank_tab(browser: zone)
  tab.set_time_zone(zone)
  tab.visit("/")
  tab
}

const todays = ".tellings li:last-child"

test "today's telling goes by the player's own calendar" {
  (moment, zone, expected, level) = each(
    ("2026-12-31T12:00:00Z", "UTC", 999, "Fiendish"),
    ("2028-01-01T12:00:00Z", "UTC", 366, "Fiendish"),
    ("2029-09-25T12:00:00Z", "UTC", 999, "Fiendish"),
    ("2029-09-26T12:00:00Z", "UTC", 1, "Gentle"),
    ("2027-01-08T21:30:00Z", "Europe/London", 8, "Tricky"),
    ("2027-01-08T21:30:00Z", "Africa/Nairobi", 9, "Fiendish"),
    ("2027-01-08T03:00:00Z", "America/Chicago", 7, "Gentle"),
    ("2027-06-30T23:30:00Z", "Europe/London", 182, "Tricky"),
  )

  with Clock = clock_at(moment) {
    tab = open_cover(zone)
    expect tab.texts(css("{todays} :is(small, h2, .stamp)"))
      == ["Today’s telling: {level}", "Weaverbird’s No. {expected}", "Play"]
  }
}

test "at midnight the cover moves on, and an open telling stays open" {
  with Clock = clock_at("2027-01-08T23:58:30Z") {
    (cover, desk) = (open_cover("UTC"), test_tabs.open_tab("/", browser: "UTC"))
    desk.click(css("{todays} a"))
    post(desk)
    expect cover.texts(css("{todays} :is(h2, .stamp)")) == ["Weaverbird’s No. 8", "Carry on"]
    before = desk.screen()
    wait(91s)
    expect cover.texts(css("{todays} :is(h2, .stamp)")) == ["Weaverbird’s No. 9", "Play"]
    expect desk.address() == "/?telling=weaverbird&number=8" and desk.screen() == before
  }
}

test "a number has the same letters and hints on any date, in any time zone" {
  (moment, zone) =
    each(("2027-01-08T12:00:00Z", "Europe/London"), ("2031-05-05T01:00:00Z", "Asia/Tokyo"))
  with Clock = clock_at(moment) {
    tab = open_cover(zone)
    tab.visit("/?telling=weaverbird&number=8")
    for _ in 0..3 { post(tab) }
    tale = tellings.numbered(8).tale()
    letters = tab.texts(css(".letter .words"))
    news = (tale.elephant.news + tale.hippo.news).flat_map(letter => letter.map(it => it.text))
    expect news.all(text => letters.has(text))
    show_all_hints(tab)
    expect tab.texts(css(".hints > li"))[..2] == tale.hints
    expect tab.texts(css(".solution li"))
      == tale.solution.flat_map(day => day.to_elephant + day.to_hippo)
  }
}

const before_weaverbird = `{"weeks":[["grandmother",{"posted":[[4,6,0,2],[13,14,16,8,11],[9]],"draft":[]}]],"found":[{"telling":"grandmother","ending":"tug_of_war","is_spotless":true}]}`

test "an old save opens as it did, and winning Tortoise's then offers today's" {
  set_time_limit(2m)
  with Clock = clock_at("2027-01-08T12:00:00Z") {
    tab = open_save(before_weaverbird, "/?telling=grandmother")
    expect tab.count(css("[role=alert]")) == 0 and tab.count(css(".medal")) == 1
    expect tab.is_visible("Next: Your Place or Mine")
    tab.click("All tellings")
    expect tab.texts(css(".stamp")) == ["Spotless", "Play", "Play", "Play"]
    expect tab.texts(css(".tally")) == ["0 won, and 0 of those spotless."]
    tab.visit("/?telling=tortoise")
    play_days(tab, [
      ["sweetheart", "breakfast"],
      ["dawn it is", "tent", "Why not tomorrow"],
      ["poured", "fit you in", "drip", "barrel"],
      ["muscle", "ford will serve", "manners", "someone who matters"],
      ["see you tomorrow", "nobody would buy", "Tortoise", "as dry"],
    ])
    tab.click("Next: Weaverbird’s No. 8")
    expect tab.address() == "/?telling=weaverbird&number=8"
  }
}
