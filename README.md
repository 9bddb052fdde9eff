# Hare Handles the Mail

A puzzle of scissors and paste. Hare has challenged Elephant and Hippo to a tug of war and can't write a word, so you answer each giant with sentences cut from the other's letters. "I", "you", "here" and "tomorrow" change their meaning on the way. There are three tellings of the tale, each harder than the last, and six endings.

Choose a sentence to cut it out, read the pencil notes under it, and post the day's letters. Get both giants cross, and to the same rope at the same hour. You can take back any day, and your progress is kept in the browser.

    stet run --watch    # serves it at http://127.0.0.1:8080, with Node 22.15 or later
    stet prove          # proves the claims
    stet test           # runs the tests, some of them in Chromium
    stet release        # writes the site to site/dist

It's written in Stet, whose pages are experimental. It has been tried only in Chromium.

## The rules that it keeps

**Every sentence sent is an exact clipping, and each clipping is used once.** It's proved that whatever a giant reads is, unchanged, a sentence that the other giant wrote on an earlier day, that no clipping is pasted twice, and that posting delivers everything pasted. It's also proved that a paste is refused only if the clipping hasn't arrived, is used, or won't fit. If a giant writes the same words on two nights, those are two clippings.

**Readers take pronouns and relative dates from the letter in front of them.** A sentence doesn't record its author or its date. It's proved that "I", "you", "here", "your place" and counts of days are worked out from a letter's heading, that a giant reads under a heading from Hare to itself, and that it agrees only to what was proposed under that heading. Each sentence's meaning is written by hand beside its English. Tests check that the two name the same days, hours and places, and that a statement about "I" or "you" has that word. Nothing checks the rest of the match, such as which sentences are insults.

**Suspicion rises only when a statement conflicts with something that the reader knows.** It's proved that a sentence adds exactly one if it states the opposite of something that its reader already knew, and otherwise adds nothing, and that a giant's suspicion is the number of such sentences sent to it. A giant never unlearns anything, and learns only what it's told. What the giants know at the start is only tested.

**The tug of war needs both giants at the same rope at the same hour.** It's proved that this ending comes exactly when both have agreed to today, the same hour and the same rope, both are fit to pull, and neither has seen through the trick. If all that holds but the tempers, they become friends.

These are only tested: the choice among the other endings, tempers, which proposals a giant accepts, the giants' answers, saving and taking back, that each telling can be won with no suspicion, and all that the page shows.

## Where the brief was silent

- A letter holds three clippings. Sending none is allowed, and isn't suspicious.
- Hare's stationery has its heading printed on it, and is signed with a paw.
- A sentence that raises a doubt still counts for whatever else it says. Three doubts expose Hare, or two in the last telling.
- A proposal that doesn't suit, or a day that has gone by, is turned down without suspicion.
- A giant believes anything new that Hare says, so Hare can be caught contradicting an earlier letter.
- Letters are read at night, so the earliest meeting is the next day. A giant forgets an agreed day if it comes before the hour and the rope are settled.
- If a giant sets out and doesn't meet the other, the story ends. If both grow fully fond of Hare, they come to tea.

## The code

Under site/src, rules/ is the game, with no page in it, and tales/ has the letters and the epilogues. play.stet is the state, views/ are the screens, and art/ is the SVG. A save holds only the numbers of the clippings sent each day, and is replayed through the rules. So adding a sentence to a tale changes the weeks that people have saved in it.

The page uses Stet's look, icons, dialog, tabs, toasts and extra/sortable. It leaves out extra/undo, since a saved week is already its own history, and tooltips, since a word's new meaning has to stay in view, on a phone too. What a giant knows is a few short lists, so there's no data table.
