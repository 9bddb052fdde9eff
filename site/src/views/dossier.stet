// Everything that a giant knows, and so everything that a sentence could conflict with.
import widgets/dialog
import ../rules/reader { Reader }
import ../rules/wording
import ../rules/world { Animal, Fact, Topic }

pub view Dossier(reader: Reader, on.close) {
  title = "What {reader.giant.title} knows"
  facts = reader.knows.facts().filter(fact => not is_free_time(fact, reader.giant.animal))

  <dialog.Dialog class="dossier" aria-label={title} on.close={on.close()}>
    <h2 tabindex="-1" autofocus>{title}</h2>
    <p>
      "Only a sentence that conflicts with one of these raises suspicion. Anything else that Hare says is believed, and remembered."
    </p>
    <div class="subjects">
      for animal in Animal.all key animal {
        <Facts
          title="About {animal.title}"
          facts={facts.filter(fact => is_about(fact.topic, animal))}
        />
      }
    </div>
    <Facts title="About the week" facts={facts.filter(is_notable_day)}/>
    <p>
      "Apart from that, the week is dry and has no market, and any day, hour or rope suits {reader.giant.title}."
    </p>
    <footer><button on.click={on.close()}>"Close"</button></footer>
  </dialog.Dialog>
}

fn is_about(topic: Topic, animal: Animal) -> Bool {
  (topic is :has(who, _) | :can_come(who, _)) and who == animal
}

fn is_free_time(fact: Fact, animal: Animal) -> Bool {
  fact.topic is :can_come(who, _) and who == animal and fact.is_so
}

fn is_notable_day(fact: Fact) -> Bool { (fact.topic is :rain(_) | :market(_)) and fact.is_so }

view Facts(title: Str, facts: List<Fact>) {
  <div class="facts">
    <h3>{title}</h3>
    <ul aria-label={title}>
      for fact in facts key fact.topic { <li>"{wording.of_fact(fact)}."</li> }
    </ul>
  </div>
}
