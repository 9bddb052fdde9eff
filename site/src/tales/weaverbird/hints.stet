// The first two hints of a telling. The third is its solution.
import ../../rules/wording { of_term }
import ../../rules/world { Giant, day_name }
import ./plot { Plot, Trick, kind_of }

pub fn for_plot(plot: Plot) -> List<Text> {
  aim = plot.aim
  kinds = plot.tricks.map(trick => kind_of(trick.term).name).join(" or ")
  var tricks = "The giants’ news alone can’t bring them to the same {kinds}. "
  tricks.add(plot.tricks.map(explain).join(" "))
  if aim.level == :fiendish {
    tricks.add(
      " You’ll run short of insults too, unless you send those about the weather or the market on a day that makes them true."
    )
  }

  ["Aim for {day_name(aim.day)} at {aim.hour.name}, at {aim.rope.title}.", tricks]
}

fn explain(trick: Trick) -> Text {
  (answerer, other) = (trick.answerer.title, trick.answerer.other().title)
  answer = if trick.answerer == :elephant { "his answer" } else { "her answer" }
  (term, bait) = (of_term(trick.term), of_term(trick.bait))
  if trick.bait == trick.term {
    return "Get {answerer} to agree to {term}, and send {answer} on to {other}."
  }

  if trick.term is :day(_) {
    return "Offer {answerer} an earlier day before the real one, and keep {answer} for {other} until it points at {term}."
  }

  words = if trick.term == :rope(:anthill) { "here" } else { "your place" }
  "Offer {answerer} {bait} before the real rope, and {answer} will say “{words}”, which {other} will take for {term}."
}
