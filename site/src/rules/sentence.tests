import ./world { monday, thursday, wednesday }

const as_written = Heading { from: :elephant, to: :hare, date: monday }
const as_pasted = Heading { from: :hare, to: :hippo, date: wednesday }

test "I and you are whoever sends and gets the letter" {
  boast = Sentence {
    text: "I have a trunk, and you have no bulk.",
    says: [:affirms(:has(:i, :trunk)), :denies(:has(:you, :bulk))],
  }

  expect boast.facts(as_written) == [
    Fact { topic: :has(:elephant, :trunk), is_so: true },
    Fact { topic: :has(:hare, :bulk), is_so: false },
  ]
  expect boast.facts(as_pasted) == [
    Fact { topic: :has(:hare, :trunk), is_so: true },
    Fact { topic: :has(:hippo, :bulk), is_so: false },
  ]
}

test "tomorrow and here move with the letter, and names stay put" {
  moving = Sentence {
    text: "Come here tomorrow.",
    says: [:proposes(:rope(:home_of(:i))), :proposes(:day(:in_days(1)))],
  }

  fixed = Sentence {
    text: "Come to the ford on Monday.",
    says: [:proposes(:rope(:at(:ford))), :proposes(:day(:on(monday)))],
  }

  expect moving.proposals(as_written) == [:rope(:baobab), :day(world.tuesday)]
  expect moving.proposals(as_pasted) == [:rope(:anthill), :day(thursday)]
  expect fixed.proposals(as_pasted) == [:rope(:ford), :day(monday)]
}

test "yesterday's weather is the day before the letter's" {
  remark = Sentence { text: "It rained yesterday.", says: [:affirms(:rain(:in_days(-1)))] }
  expect remark.facts(as_pasted) == [Fact { topic: :rain(world.tuesday), is_so: true }]
}

test "gossip stings only when it reaches its subject" {
  gossip = Sentence { text: "Hippo is a bore.", says: [:mocks(:named(:hippo))] }
  thanks = Sentence { text: "You are a dear.", says: [:praises(:you)] }
  expect gossip.sting(as_written) == 0 and gossip.sting(as_pasted) == 1
  expect thanks.sting(as_pasted) == -1
}
