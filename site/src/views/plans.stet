// What both giants have agreed to, for a window that has room for only one of their cards.
import ../rules/game { Game }
import ../rules/wording
import ../rules/world { Giant }

pub view Plans(game: Game) {
  <div class="plans" role="group" aria-label="Both giants’ plans">
    for giant in Giant.all key giant {
      plan = wording.of_plan(game.reader(giant).plan)
      <dl class="plan-of-{giant.name}">
        <dt>{giant.title}</dt>
        <PlanCell kind="day" agreed={plan.day}/>
        <PlanCell kind="hour" agreed={plan.hour}/>
        <PlanCell kind="rope" agreed={plan.rope}/>
      </dl>
    }
  </div>
}

view PlanCell(kind: Str, agreed: Text?) {
  <dd class.settled={agreed is not none}>{agreed else "no {kind}"}</dd>
}
