# Hare Handles the Mail

A puzzle of scissors and paste. Hare has challenged Elephant and Hippo to a tug of war and can't write a word, so you answer each giant with sentences cut from the other's letters. "I", "you", "here" and "tomorrow" change their meaning on the way. There are six endings, and three tellings of the tale that are written by hand, each harder than the last. Weaverbird has 999 more, and tells a new one every day.

Choose a sentence to cut it out, read the pencil notes under it, and post the day's letters. Get both giants cross, and to the same rope at the same hour. You can take back any day and redo it, and your progress is kept in the browser. Share gives a link that hands your week to a friend, or to another device.

    stet run --watch    # serves it at http://127.0.0.1:8080, with Node 22.15 or later
    stet prove          # proves the claims
    stet test           # runs the tests, some of them in Chromium
    stet test --scripts # also runs those in test/, which need Python 3
    stet release        # writes the site to site/dist

It's written in Stet, whose pages are experimental. It has been tried only in Chromium.

## The rules that it keeps

The proofs cover the rules of play, for any tale and any moves, and what a move does to your progress. They all leave these things out:

- **The English.** They start from each sentence's meaning, which is written by hand beside its words.
- **Rebuilding a week.** After each move, the page writes your week down as a list of clippings, and plays it again from Monday. That this keeps every clipping, on its day and in its order, is only tested.
- **The browser's storage.** They cover how a tab's moves are added to a save, but not when the page reads or writes one.
- **The page.** What it shows, and what its buttons do, is only tested, apart from asking before it throws a week away.
- **Crashes.** They say nothing of a call that panics, as it would if a count of days overflowed.

**Every sentence sent is an exact clipping, and each clipping is used once.** If a giant writes the same words on two nights, those are two clippings.

- Proved: whatever a giant reads is, unchanged, a sentence from one of the other giant's earlier letters. No clipping is pasted twice, no letter holds more than three, and posting delivers everything pasted, until the story is over. A paste is refused exactly when the clipping hasn't arrived, is used, or won't fit. Splitting a sentence to mark its words loses none of its text.
- Only tested: what goes into each giant's letters, which is its answers and then its news.

**Readers take pronouns and relative dates from the letter in front of them.** A sentence doesn't record its author or its date.

- Proved: a giant reads under a heading from Hare to itself, dated the day of posting, and "I", "you", "here", "your place" and counts of days are worked out from that heading. The facts, proposals and insults that it takes from a sentence are all that the sentence means, and nothing more. A proposal also says that its sender can come.
- Only tested: whose home is where, and that the English says what the meaning does. tales/english.tests reads the words of every sentence in the tellings, and of every answer that a giant can give, and has to arrive at the same meaning and tone. It works from a list of phrases, and fails on a word such as "trunk" or "not" that it can't account for. It would miss an insult or a description that's in neither its list nor the meaning. The pencil notes are only tested too.

**Suspicion rises only when a statement conflicts with something that the reader knows.**

- Proved: a sentence adds exactly one if it states the opposite of something that its reader already knew, and otherwise adds nothing. A giant's suspicion is the number of such sentences sent to it. It starts out knowing just how each animal is made, the week's weather and markets, and when and where it can come. It learns whatever is new in the letters that Hare sends it, and nothing else, and never unlearns anything.
- Proved from those: a sentence that means "I have a trunk" always raises a doubt. So does one that contradicts an earlier sentence which the same giant didn't doubt, unless one of the two contradicts itself.
- Only tested: that no sentence in the tellings contradicts itself, that each mention of Elephant's own trunk in his news does give Hare away, and that the giants never lie.

**The tug of war needs both giants at the same rope at the same hour.**

- Proved: this ending comes exactly when both have agreed to today, the same hour and the same rope, both are fit to pull, and neither has seen through the trick. If all that holds but the tempers, they become friends. Each of the other four endings also comes exactly when its own conditions hold. A week is spotless just when no sentence was doubted. A giant agrees to a proposal exactly when it suits and, if it's a day, is still to come in the story. It never plans on anything that it refuses, or that Hare didn't propose to it. Its temper follows from the insults and kindnesses that it has read.
- Only tested: that a plan is kept from one day to the next, or its day forgotten, when it should be, and that the answer which a giant is shown giving is the one that it gave.

**Take back and then Redo leaves the week exactly as it was.**

- Proved: Redo is possible straight after a Take back, and undoes it. It gives back the posted days and pasted clippings as Take back rebuilt them, and all that was kept for Redo before. Cutting, peeling off and reordering leave what's kept alone, and a post that isn't a Redo drops it.
- Only tested: that the rebuilt week is the one that you played, when Redo is offered once the letters have been touched, and that starting over drops what's kept.

**Damage to one telling's save never costs another's week, or a found ending. Every save that could be read before still opens as it did.**

- Proved: a save that can be read whole is read as it is, with no notice. That includes one with a misspelled field, whose contents are then lost, even if they're all the weeks or all the endings.
- Only tested: all that's done with any other damaged save, that saves from before Redo can be read whole, and that the page opens what was read. A slip is tried at every character, to see that the other weeks and endings are kept, and that one in what's kept for Redo leaves its week.

**While there's room to save, nothing done in one tab costs another telling's week, or a found ending.** "Several tabs", below, gives the limits.

- Proved: a tab remembers its latest week in each telling that it has moved in, and that telling's endings. Adding those to a save loses no ending, makes none up, and changes no week that the tab hasn't moved in. Where it has, and the save has a time for that telling, the week with the later time is kept.
- Only tested: that the later move gets the later time, and that the page adds its moves after a failed save, and when another tab has saved over them. saving.tests plays three tabs against a plain model, and test/links_at_once.py opens links together in Chromium.

**Every one of Weaverbird's tellings is won, spotless, by the week in its last hint.**

- Checked on every call: a telling is handed out only once the game has played that week to a spotless tug of war. All that's proved is that the check can't be skipped.
- Only tested, for all 999: that such a telling is found, that its win is at the meeting which the first hint names, and every rule below about its level, its puzzle and its letters. That the page lists that week is tested for seven numbers.

**A number always gives the same telling, and nothing done in one changes another's week.**

- Proved: changing one telling's week, posting in it and redoing in it leave every other week as it was. A post loses no found ending, and adds none to another telling.
- Only tested: that the page makes its moves in the telling that's open, that starting over spares the others, and that the 999 tellings are still the ones that were first published.

**Weaverbird's numbers come in order.**

- Proved: 1 January 2027 is No. 1, and each date has the number after the day before's, going round. The counts of won and spotless numbers agree with the wins that have been recorded. The numbers listed as begun are just the begun ones with no win, lowest first. The next number not yet won is the nearest other one, going round, and there's none only if all the others are won.
- Only tested: recording a win and whether it was spotless, reading the player's date, reading a number, when a week counts as begun, and that the cover and a win show these answers.

**A link gives exactly the week that it was made from, on any device.**

- Proved: what's written after `&week=` reads back as that very week, in that telling, on two conditions: rebuilding the week doesn't change it, and its clippings' numbers are below 255. Cut short anywhere, it gives no week in any telling.
- Only tested: that the weeks which people play meet both conditions, that no telling's fullest week needs over 120 letters and digits, that the form is still the one that was first published, and that an altered link is refused. So is all that the page does to show, copy and open a link.

**No link gives a week that couldn't have been played.**

- Checked on every call: a link's week is replayed through the rules, and refused unless every move stands. All that's proved is that the check can't be skipped, and that the week has nothing kept for Redo.
- Only tested: that the check agrees with making the moves one at a time.

**Opening a link finds no ending. Saves, and addresses without `&week=`, open as they did before there were links.**

- Proved: taking a link's week into an untouched telling changes no other week and no found ending. A post in a week that's already over finds nothing.
- Only tested: the same for a link that replaces a week, that posting or redoing its last day counts, and that saves and addresses open as they did.

**Starting over always asks first, and so does a link that would replace a week.**

- Proved: on any screen, Start over or a link throws a week away only after you've said yes to a question. This rests on Stet's experimental model of pages. A link's week is taken in without asking only where nothing is posted, pasted or kept for Redo.
- Only tested: that the question names the right telling, and that nothing else empties or replaces a week.

These are only tested too: saving and reordering, each telling's weather, refusals and patience, that each can be won with no suspicion, and that the ending which is shown and recorded is the one that the rules chose. rules/model.tests plays whole weeks against a plain model whose giants read the English.

## Where the brief was silent

- A letter holds three clippings. Sending none is allowed, and isn't suspicious.
- Hare's stationery has its heading printed on it, and is signed with a paw.
- A sentence that raises a doubt still counts for whatever else it says. Three doubts expose Hare, or two in the last telling.
- A proposal that doesn't suit, or a day that has gone by, is turned down without suspicion.
- A giant isn't bound by its own proposal. It agrees only to what Hare sends it, so Hippo can write "Make it Thursday" and still have no day.
- A giant believes anything new that Hare says, so Hare can be caught contradicting an earlier letter.
- A giant knows which days, hours and ropes suit it, so telling it otherwise raises a doubt.
- Letters are read at night, so the earliest meeting is the next day. A giant forgets an agreed day if it comes before the hour and the rope are settled.
- If a giant sets out and doesn't meet the other, the story ends. If both grow fully fond of Hare, they come to tea.

## Weaverbird's tellings

They're numbered 1 to 999. A number settles the weather, the markets, the giants' tempers and refusals, and their news, on every device and in every later version.

| Level | Numbers | Last day | Doubts that expose Hare | Insults that each giant needs |
|-|-|-|-|-|
| Gentle | 1, 4, 7… | Thursday | 3 | 2 or 3 |
| Tricky | 2, 5, 8… | Friday | 3 | 3 or 4 |
| Fiendish | 3, 6, 9… | Saturday | 2 | 4 or 5 |

- Each giant writes a kindness, and a sentence that always raises a doubt. No telling can be won without sending on a giant's answer.
- In tricky and fiendish ones, each giant refuses something, and no news proposes a day by name. In fiendish ones, every spotless win needs an insult that's safe only on certain days.
- Within a level, every hour and every rope is the one to aim for in at least a tenth of the tellings.
- A letter has three or four sentences of news. A giant never lies, never proposes what it would refuse, and never repeats its news within a telling. No two tellings have the same news, and at most a third of one's comes again in the next number.
- The first hint names the day, hour and rope, and the second points out the trick. The third warns first, and then lists a whole spotless win from Monday. Hints cost nothing.

A telling's trick is that the news alone can't settle the day, the hour or the rope: one of them in a gentle telling, up to two in a tricky one, and up to all three in a fiendish one. Hare has to send an agreement back, or else fish with a false offer for an answer whose "here", "your place" or "tomorrow" will mean the right thing. About a quarter of the harder ones meet a day early, since a giant refuses the last day.

**Finding one**

- Today's is on the cover. 1 January 2027 is No. 1, by the player's own calendar, and the numbers go round, forwards and backwards. At midnight the cover moves on, and an open telling stays open.
- Each has an address, like `?telling=weaverbird&number=8`, and its number can be typed on the cover. A number is written in digits alone, so 008 is No. 8, and +8 and 8.0 are bad. Spaces round a typed one are ignored.
- A missing or bad number shows the cover, says that the tellings run from 1 to 999, and changes nothing.

**Progress**

- Each number is a telling of its own, with its own week, Take back, Redo and best result, and all that's said below holds for it. Its endings count toward the six.
- The cover counts the numbers that have been won, and those that were spotless. It links to those that are begun and have never been won, lowest first, with all but twelve folded away. One is begun while it has a day posted or a clipping pasted.
- A win offers the next number not yet won, going round after 999, if there is one. Winning Tortoise's offers today's, even if that has been won.
- Opening a telling or making a move has to take under half a second. That's only measured by hand. With all 999 played, the page loaded in 0.2 s, or up to 0.4 s if the save was damaged, and a move took up to 0.1 s. Opening a link took under 0.2 s.

## Take back and Redo

- Take back keeps what it takes. Redo undoes the latest one: the week is exactly as it was, with the next day's clippings pasted or with its ending, and no reading is shown.
- Redo is offered just when a day is kept, and each of today's letters holds the same clippings, in the same order, as when that day was taken back. Posting those letters does the same, and shows the reading.
- Posting different letters, starting over, or saying yes to a link's week drops all that's kept for that telling. Nothing else does.
- What's kept is saved, and each telling has its own. It counts for nothing in the game, or on the cover.

## Sharing a week

Share is on the desk and on the ending. It shows a link, with a button that copies it and says whether that worked. Sharing changes nothing.

- A link holds each posted day's letters and the clippings pasted today, all in order, and not what's kept for Redo. It's the telling's full address, followed by `&week=` and at most 120 letters and digits. It needs no server, and has to work in every later version.
- Opening it puts that week on the desk, or shows its ending, with no reading. The week is saved as the player's own, to play on or take back. `&week=` then leaves the address, so a reload doesn't undo later moves.
- Opening a link finds no ending and wins nothing. Posting or redoing the last day counts as usual.
- **If the player has a different week in that telling, the link asks first,** as Start over does, since it would throw that week away. Anything posted, pasted or kept for Redo counts. A yes replaces the week and drops what's kept, and a no changes nothing.
- A link to the very week that's on the desk changes nothing, so the sender keeps Redo.
- If what follows `&week=` has been cut short or altered, was made for another telling, or isn't a week that could be played, the telling opens as it would without it, and nothing is stored. A notice says that the link's week couldn't be read, until it's dismissed or the player leaves the telling.
- With a missing or bad Weaverbird number, or no telling, `&week=` is ignored.

## Several tabs

- Each tab follows what the others save, even while it has moves of its own that it couldn't.
- Once there's room, a tab's next move, in any telling, saves all its weeks and endings, and keeps what other tabs have saved. Until then they're only in that tab, and closing or reloading it loses them.
- If two tabs have changed the same telling, the week on the desk after the later move is the one that's saved. The endings of both are kept. Where a tab couldn't see the other's move, the device's clock says which was later.
- Links that are opened together each show their week, and all are saved. A browser has no lock on its storage, so one tab can save over another's move. The tab that made it then saves it again.
- A save that's cleared or damaged while a tab is open is taken as it is. The tab puts nothing back, unless its own last save had failed.
- **Two races are left.** A move that's saved over is lost if its tab is closed or reloaded before it has put that right, which took about a second at most with five links at once. And of two links to the *same* telling that are opened at the same moment, one's week may replace the other's without asking.

## A damaged save

- Each telling's week that can be read is kept, and so is each found ending, even if the text as a whole is no longer JSON. If a week's posted days and pasted clippings are whole, it stays, and only the days kept for Redo are lost.
- A notice says what was lost, with its telling or its number where that's known, or that nothing could be read. It stays until it's dismissed.
- The notice can name the wrong loss: a week when it was an ending, or the other way round.
- Opening the page leaves the save untouched, unless a link brings a week, which counts as a move. The next move saves what was kept, and then the notice doesn't come back.
- A number that only names no clipping is skipped without a notice, and so is a field with an unknown name.

## On the desk

- The hole that a sent sentence leaves shows its words, faintly, and the day on which it was sent.
- If saving fails, a warning says so, until it's dismissed or a save works. Neither it nor the notice of a damaged save covers Post, Take back or Redo.
- Leaving a question by Back or Forward counts as Cancel, and leaves no notice. Coming back to a link's address asks again.
- Another tab closes a reading only by changing which days are posted in that telling, or what was sent on them.
- A window that shows one giant at a time keeps both giants' agreed day, hour and rope in view as the letters scroll.
- At 360 wide with a 24 px font, Tortoise's calendar loses Sunday and Saturday off its edges.
- In high contrast, dark or light, every word can be read, the marked words are highlighted and underlined, and the tempers and today show. test/high_contrast.py checks screenshots of each screen, with Chromium's forced colors. It hasn't been tried on Windows itself.

## The code

Under site/src, rules/ is the game, with no page in it, and tales/ has the letters, the epilogues and the save. play.stet is the state, views/ are the screens, and art/ is the SVG. A saved week holds only the numbers of the clippings sent each day, and is replayed through the rules. The save also has the time of each telling's latest move, by which tales/moves.stet adds one tab's moves to what another has saved. The scripts in test/ drive Chromium themselves, since a page test can't force colors, load two tabs at once, or keep a page for Back.

**The letters of the three handwritten tellings are fixed,** so saves need no migration. New letters belong in new tellings. tales/progress.tests fails if an edit changes what a save's numbers stand for in any of a hundred weeks of each telling.

tales/weaverbird/ makes a telling from its number, each time that it's needed. plot.stet draws the meeting, the tricks and the weather from dice that the number sets. loom.stet lays down a winning week, and hides it among decoys, from 132 sentences of each giant's. weaver.stet has the game play that week, and draws again if it doesn't win.

**Weaverbird's tellings are fixed too.** Adding a sentence, or changing the order in which the dice are thrown, would change nearly all of them, and weaver.tests then fails. A save writes a number twice, as in `{"weaverbird":"008-008"}`, so that a slip in one digit can't pass for another number.

**The form of a link is fixed as well.** tales/link.stet writes each clipping's number as two hex digits, with `ff` between days, then a CRC-32 that covers the telling too, and a closing `z`. A later form has to end in another letter, and leave this one readable. link.tests holds links that must always open.

rules/meaning.stet and rules/history.stet are only for claims. They and the two models in the tests say again what the code works out, on purpose, so don't merge them with it. A new sentence may need its phrase added to tales/english.tests.

The page uses Stet's look, icons, dialog, tabs, toasts and extra/sortable. It leaves out extra/undo, whose history isn't saved and couldn't outlast a stray cut, and tooltips, since a word's new meaning has to stay in view, on a phone too. The warnings about the save and the address are drawn in the page, since a toast or Stet's own notice would lie over it. What a giant knows is a few short lists, and the begun numbers are only links, so there's no data table. A number is typed and not chosen, so its field is a plain one. A link is in a plain field too, and not in extra/code_view, since it isn't code and a refused copy needs words of its own. The clipboard is behind a port, so that a test can have it refuse.
