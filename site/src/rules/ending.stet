// How the week can end.
import json { Json }
import ./reader { Reader }
import ./world { Day }

pub table Ending | title: Str {
  tug_of_war     | "The great tug of war"
  friends        | "Friends at the rope"
  tea            | "Tea for three"
  moon           | "The hare in the moon"
  unmasked       | "Found out"
  forgotten      | "Nobody came"
}

pub Ending is Json

// Decides each morning whether the story is over.
pub fn judge(elephant: Reader, hippo: Reader, today: Day, patience: Int) -> Ending? {
  spec is_secret = elephant.suspicion() < patience and hippo.suspicion() < patience
  spec they_meet = elephant.plan.day == today
    and hippo.plan.day == today
    and elephant.plan.hour is not none
    and elephant.plan.hour == hippo.plan.hour
    and elephant.plan.rope is not none
    and elephant.plan.rope == hippo.plan.rope
  spec both_cross = elephant.temper == reader.full_temper and hippo.temper == reader.full_temper
  claim (result == some(:unmasked)) == not is_secret
  claim (result == some(:tug_of_war)) == (is_secret and they_meet and both_cross)
  claim (result == some(:friends)) == (is_secret and they_meet and not both_cross)
  claim if today >= elephant.last_day { result is not none }

  if max(elephant.suspicion(), hippo.suspicion()) >= patience { return :unmasked }

  his = elephant.plan.outing(today)
  hers = hippo.plan.outing(today)
  if his is not none and his == hers {
    return if elephant.is_cross() and hippo.is_cross() { :tug_of_war } else { :friends }
  }

  if elephant.is_fond() and hippo.is_fond() { return :tea }
  if his is not none or hers is not none { return :moon }
  if today >= elephant.last_day { :forgotten } else { none }
}
