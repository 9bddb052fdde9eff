// How things stand with one giant: what's agreed, how cross it is, and how suspicious.
import icons { Icon }
import ../art/animals { Portrait }
import ../art/face { mood_of }
import ../rules/reader { Reader, full_temper }
import ../rules/wording
import ./dossier { Dossier }

pub view Standing(reader: Reader, patience: Int) {
  var is_dossier_open = false
  name = reader.giant.title
  plan = wording.of_plan(reader.plan)

  <section class="standing of-{reader.giant.name}" aria-label="How things stand with {name}">
    <header>
      <div class="face"><Portrait giant={reader.giant} mood={mood_of(reader)}/></div>
      <h2>{name}</h2>
      <button class="link" on.click={@is_dossier_open = true}>"What {name} knows"</button>
    </header>
    <dl class="plan">
      <Slot label="Day" agreed={plan.day}/>
      <Slot label="Hour" agreed={plan.hour}/>
      <Slot label="Rope" agreed={plan.rope}/>
    </dl>
    <Refusals reader={reader}/>
    <dl class="gauges">
      <TemperGauge temper={reader.temper}/>
      <SuspicionGauge level={reader.suspicion()} patience={patience}/>
    </dl>
  </section>
  if @is_dossier_open {
    <Dossier reader={reader} on.close={@is_dossier_open = false}/>
  }
}

view Slot(label: Str, agreed: Text?) {
  <div class.agreed={agreed is not none}><dt>{label}</dt><dd>{agreed else "not agreed"}</dd></div>
}

view Refusals(reader: Reader) {
  refused = reader.refusals().map(term => wording.of_offer(wording.by_name(term)))

  if not refused.is_empty() {
    <p class="refusals">"Won’t come {refused.join(" or ")}."</p>
  }
}

view TemperGauge(temper: Int) {
  <dt>"Temper"</dt>
  <dd class="temper">
    <span class="scale" aria-hidden="true">
      <Icon name={icons.heart} class="fond"/>
      for step in -full_temper..=full_temper { <i class.here={step == temper}></i> }
      <Icon name={icons.flame} class="cross"/>
    </span>
    <span class="reading" class.cross={temper == full_temper}>
      if temper == full_temper {
        "fit to pull"
      } else {
        "{(full_temper - temper).with_noun("insult", "insults")} to go"
      }
    </span>
  </dd>
}

view SuspicionGauge(level: Int, patience: Int) {
  <dt>"Suspicion"</dt>
  <dd class="suspicion">
    <span class="scale" aria-hidden="true">
      for step in 0..patience {
        if step < level {
          <Icon name={icons.eye} class="cross"/>
        } else {
          <Icon name={icons.eye_closed}/>
        }
      }
    </span>
    <span class="reading" class.cross={level > 0}>"{level} of {patience}"</span>
  </dd>
}
