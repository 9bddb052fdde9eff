test "nobody refuses the meeting, and somebody refuses the last day if it's any other" (
  level: Level,
  seed: u32,
) {
  var dice = Dice(seed)
  aim = Aim.draw(level, edit dice)
  plot = Plot.draw(aim, edit dice)
  refused = plot.elephant.refuses + plot.hippo.refuses
  expect not aim.terms().any(term => refused.has(term))
  expect refused.has(:day(level.last_day)) == (aim.day != level.last_day)
  expect Set.of(plot.tricks.map(trick => kind_of(trick.term))) == Set.of(aim.fished)
}

test "a giant's home is fished from its guest, and a day with an earlier one" (seed: u32) {
  var dice = Dice(seed)
  expect Trick.draw(:rope(:baobab), edit dice).answerer == :hippo
  expect Trick.draw(:rope(:wallow), edit dice).answerer == :elephant
  expect Trick.draw(:day(world.thursday), edit dice).bait is :day(2 | 3)
}
