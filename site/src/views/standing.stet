// How things stand with one giant: what's agreed, how cross it is, and how suspicious.
import icons { Icon }
import ../art/animals { Portrait }
import ../art/face { mood_of }
import ../rules/reader { Reader, full_temper }
import ../rules/wording
import ../rules/world { day_name }
import ./dossier { Dossier }

pub view Standing(giant: Reader, patience: Int) {
  var is_dossier_open = false
  name = giant.giant.title

  <section class="standing of-{giant.giant.name}" aria-label="How things stand with {name}">
    <header>
      <div class="face"><Portrait giant={giant.giant} mood={mood_of(giant)}/></div>
      <h2>{name}</h2>
      <button class="link" on.click={@is_dossier_open = true}>"What {name} knows"</button>
    </header>
    <dl class="plan">
      <Slot label="Day" agreed={giant.plan.day.map(day => day_name(day))}/>
      <Slot label="Hour" agreed={giant.plan.hour.map(hour => wording.of_term(:hour(hour)))}/>
      <Slot label="Rope" agreed={giant.plan.rope.map(place => wording.of_term(:rope(place)))}/>
    </dl>
    <Refusals giant={giant}/>
    <dl class="gauges">
      <Temper temper={giant.temper}/>
      <Suspicion level={giant.suspicion()} patience={patience}/>
    </dl>
  </section>
  if @is_dossier_open {
    <Dossier giant={giant} on.close={@is_dossier_open = false}/>
  }
}

view Slot(label: Str, agreed: Text?) {
  <div class.agreed={agreed is not none}><dt>{label}</dt><dd>{agreed else "not agreed"}</dd></div>
}

view Refusals(giant: Reader) {
  refused = giant.refusals().map(term => wording.of_offer(wording.by_name(term)))

  if not refused.is_empty() {
    <p class="refusals">"Won’t come {refused.join(" or ")}."</p>
  }
}

view Temper(temper: Int) {
  <dt>"Temper"</dt>
  <dd class="temper">
    <span class="scale" aria-hidden="true">
      <Icon name={icons.heart} class="fond"/>
      for step in -full_temper..=full_temper { <i class.here={step == temper}></i> }
      <Icon name={icons.flame} class="cross"/>
    </span>
    <span class="reading" class.cross={temper == full_temper}>
      if temper == full_temper {
        "fit to pull"
      } else {
        "{(full_temper - temper).with_noun("insult", "insults")} to go"
      }
    </span>
  </dd>
}

view Suspicion(level: Int, patience: Int) {
  <dt>"Suspicion"</dt>
  <dd class="suspicion">
    <span class="scale" aria-hidden="true">
      for step in 0..patience {
        if step < level {
          <Icon name={icons.eye} class="cross"/>
        } else {
          <Icon name={icons.eye_closed}/>
        }
      }
    </span>
    <span class="reading" class.cross={level > 0}>"{level} of {patience}"</span>
  </dd>
}
