// The part of the cover for Weaverbird's other tellings: a way to any number, and how they stand.
import router
import ../save
import ../tales/tellings { numbered }
import ../tales/weaverbird/numbers { Number, last_number, parse_number, range_notice }

pub view Nest() {
  live tally = save.progress.tally()

  <section class="nest">
    <div>
      <h2>"Weaverbird’s {last_number} tellings"</h2>
      <p class="tally">"{@tally.won} won, and {@tally.spotless} of those spotless."</p>
    </div>
    <NumberForm/>
    if not @tally.begun.is_empty() { <Begun numbers={@tally.begun}/> }
  </section>
}

view NumberForm() {
  var typed = ""
  var is_refused = false

  fn open() {
    match parse_number(@typed.trim()) {
      some(number) => router.push(numbered(number).address())
      none => @is_refused = true
    }
  }

  <form on.submit={open()}>
    <label for="number">"Go to No."</label>
    <input
      id="number"
      inputmode="numeric"
      autocomplete="off"
      aria-invalid={@is_refused}
      value={edit @typed}
      on.input={@is_refused = false}
    />
    <button class="primary">"Open"</button>
  </form>
  if @is_refused { <p role="alert">{range_notice}</p> }
}

const links_in_view = 12

view Begun(numbers: List<Number>) {
  split = min(numbers.size, links_in_view)

  <div class="begun">
    <h3>"Begun, and not yet won"</h3>
    <Links numbers={numbers[..split]}/>
    if split < numbers.size {
      <details>
        <summary>"{numbers.size - split} more"</summary>
        <Links numbers={numbers[split..]}/>
      </details>
    }
  </div>
}

view Links(numbers: List<Number>) {
  <ul>
    for number in numbers key number {
      <li><a href={numbered(number).address()}>"No. {number}"</a></li>
    }
  </ul>
}
