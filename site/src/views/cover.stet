// The first screen: what the game is, the tellings, and the endings found so far.
import icons { Icon }
import ../art/tableau { Frontispiece }
import ../rules/ending { Ending }
import ../rules/mailbag { Clipping }
import ../rules/sentence { Heading, Sentence }
import ../rules/world
import ../save
import ../tales/progress { Result }
import ../tales/tellings { Telling, handwritten, numbered }
import ../tales/weaverbird/numbers { level_of }
import ../today
import ./clipping { Shifts, Strip }
import ./help { Rules }
import ./nest { Nest }
import ./warnings { Warnings }

const sample = Clipping {
  author: :elephant,
  written: world.monday,
  sentence: Sentence { text: "I shall flatten you tomorrow.", says: [] },
}

pub view Cover() {
  <Warnings/>
  <main class="cover">
    <header>
      <h1>"Hare Handles the Mail"</h1>
      <Frontispiece/>
    </header>
    <div class="pitch">
      <p>
        "Hare has challenged two giants to a tug of war, and cannot write a word. So "
        <strong>"answer each one with sentences snipped from the other’s letters,"</strong>
        " and bring them both to the same rope at the same hour."
      </p>
      <figure>
        <Strip clipping={sample}/>
        <figcaption>
          <Shifts
            clipping={sample}
            heading={Heading { from: :hare, to: :hippo, date: world.tuesday }}
          />
        </figcaption>
      </figure>
    </div>
    <ol class="tellings">
      for i, telling in handwritten key telling {
        <Envelope telling={telling} caption="{i + 1}. As {telling.tale().teller} tells it"/>
      }
      <Envelope
        telling={numbered(today.number)}
        caption="Today’s telling: {level_of(today.number).title}"
      />
    </ol>
    <Nest/>
    <Endings/>
    <section class="how"><h2>"How to play"</h2><Rules/></section>
  </main>
}

table stamp(result: Result) -> Str {
  :unplayed => "Play"
  :begun    => "Carry on"
  :won      => "Won"
  :spotless => "Spotless"
}

view Envelope(telling: Telling, caption: Str) {
  tale = telling.tale()
  best = save.progress.best(telling)

  <li>
    <a href={telling.address()}>
      <small>{caption}</small>
      <h2>{tale.title}</h2>
      <p>{tale.opening}</p>
      <span class="stamp {best.name}">
        if best == :spotless { <Icon name={icons.star}/> }
        {stamp(best)}
      </span>
    </a>
  </li>
}

view Endings() {
  found = Ending.all.count(ending => save.progress.has_found(ending))

  <section class="endings">
    <h2>"Endings found: {found} of {Ending.all.size}"</h2>
    <ul>
      for ending in Ending.all key ending {
        if save.progress.has_found(ending) {
          <li class="found">{ending.title}</li>
        } else {
          <li aria-label="Not found yet">"?"</li>
        }
      }
    </ul>
  </section>
}
