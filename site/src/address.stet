// Which telling the address asks for.
import router
import ./tales/tellings { Telling, handwritten, numbered }
import ./tales/weaverbird/numbers { parse_number }

live asks_for_weaverbird = router.query("telling") == "weaverbird"

// This is none on the cover.
pub live chosen = if @asks_for_weaverbird {
  parse_number(router.query("number") else "").map(numbered)
} else {
  handwritten.first_where(it => router.query("telling") == it.name())
}

pub live has_bad_number = @asks_for_weaverbird and @chosen is none
pub live telling = @chosen else Telling.grandmother
