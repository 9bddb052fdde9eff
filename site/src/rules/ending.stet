// How the week can end.
import json { Json }
import ./reader { Reader }
import ./world { Day }

pub table Ending | title: Str {
  tug_of_war     | "The great tug of war"
  friends        | "Friends at the rope"
  tea            | "Tea for three"
  moon           | "The hare in the moon"
  unmasked       | "Found out"
  forgotten      | "Nobody came"
}

pub Ending is Json

// Decides each morning whether the story is over. `Game.ending` claims when each ending comes.
pub fn judge(elephant: Reader, hippo: Reader, today: Day, patience: Int) -> Ending? {
  if max(elephant.suspicion(), hippo.suspicion()) >= patience { return :unmasked }

  his = elephant.plan.outing(today)
  hers = hippo.plan.outing(today)
  if his is not none and his == hers {
    return if elephant.is_cross() and hippo.is_cross() { :tug_of_war } else { :friends }
  }

  if elephant.is_fond() and hippo.is_fond() { return :tea }
  if his is not none or hers is not none { return :moon }
  if today >= elephant.last_day { :forgotten } else { none }
}
