import ./sentence { Statement }
import ./world { friday, monday, saturday, sunday, thursday, tuesday, wednesday }

fn new_reader(giant: Giant) -> Reader {
  almanac = Almanac { last_day: friday, rainy_days: [sunday], market_days: [wednesday] }
  Reader(giant, Character { temper: 0, refuses: [:hour(:noon)] }, almanac)
}

fn saying(says: List<Statement>) -> Sentence { Sentence { text: "…", says } }

test "a trunk gives Hare away, once for each sentence" {
  var hippo = new_reader(:hippo)
  boast = saying([:affirms(:has(:i, :trunk)), :affirms(:has(:i, :bulk)), :mocks(:you)])
  expect hippo.read(boast, monday).doubt == Fact { topic: :has(:hare, :trunk), is_so: true }
  expect hippo.suspicion() == 1 and hippo.temper == 1
}

test "a joke about ears passes with Elephant, and not with Hippo" {
  joke = saying([:affirms(:has(:you, :big_ears))])
  var elephant = new_reader(:elephant), hippo = new_reader(:hippo)
  expect elephant.read(joke, monday).doubt is none
  expect hippo.read(joke, monday).doubt is not none
}

test "yesterday's rain is true for one day only" {
  date = each(monday..=friday)
  var hippo = new_reader(:hippo)
  _ = hippo.read(saying([:affirms(:rain(:in_days(-1)))]), date)
  expect hippo.suspicion() == if date == monday { 0 } else { 1 }
}

test "news is believed, and then held against Hare" {
  var hippo = new_reader(:hippo)
  expect hippo.read(saying([:denies(:can_come(:i, :day(:in_days(3))))]), monday).doubt is none
  expect hippo.read(saying([:proposes(:day(:in_days(1)))]), tuesday).doubt is none
  reaction = hippo.read(saying([:proposes(:day(:in_days(1)))]), wednesday)
  expect reaction.doubt == Fact { topic: :can_come(:hare, :day(thursday)), is_so: true }
}

test "a proposal that doesn't suit is turned down without suspicion" {
  var hippo = new_reader(:hippo)
  offers = saying([
    :proposes(:hour(:dusk)), :proposes(:hour(:noon)), :proposes(:day(:on(friday))),
    :proposes(:day(:on(tuesday))), :proposes(:day(:on(saturday))),
  ])

  answers = hippo.read(offers, tuesday).verdicts.map(verdict => verdict.answer)
  expect answers == [:agreed, :cannot_come, :agreed, :out_of_range, :out_of_range]
  expect hippo.plan == Plan { day: friday, hour: :dusk } and hippo.suspicion() == 0
}

test "temper stops at either end" {
  var hippo = new_reader(:hippo)
  for _ in 0..5 { _ = hippo.read(saying([:mocks(:you)]), monday) }
  expect hippo.is_cross()
  _ = hippo.read(saying([:praises(:you)]), monday)
  expect hippo.temper == 2 and not hippo.is_cross()
  for _ in 0..9 { _ = hippo.read(saying([:praises(:you)]), monday) }
  expect hippo.is_fond() and hippo.suspicion() == 0
}

test "a day that comes too soon is forgotten" {
  var hippo = new_reader(:hippo)
  _ = hippo.read(saying([:proposes(:day(:on(wednesday))), :proposes(:hour(:dawn))]), monday)
  hippo.wake(tuesday)
  expect hippo.plan.day == wednesday and hippo.plan.outing(wednesday) is none
  hippo.wake(wednesday)
  expect hippo.plan == Plan { hour: :dawn }
}
