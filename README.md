# Hare Handles the Mail

This is a puzzle of scissors and paste, played in a browser. Hare has challenged Elephant and Hippo to a tug of war and can't write a word, so you answer each giant with sentences cut from the other's letters. Your aim is to get both giants cross, and to the same rope at the same hour, without being found out.

Three tellings of the tale are written by hand, each harder than the last: Grandmother's, Crocodile's and Tortoise's. Weaverbird has 999 more.

## Running it

    stet run --watch    # serves it at http://127.0.0.1:8080, with Node 22.15 or later
    stet prove          # proves the claims
    stet test           # runs the tests, some of them in Chromium
    stet test --scripts # also runs those in test/, which need Python 3
    stet release        # writes the site to site/dist

It's written in Stet, whose pages are experimental, and it has been tried only in Chromium.

## How to play

Each day, choose sentences from the giants' letters, read the pencil notes under them, and post. Here is one way to begin.

1. On the cover, open Grandmother's telling, "A Length of Rope".
2. In Elephant's letter, choose "Let us settle this at the ford." and "I could lift you with the tip of my trunk." Both land in your letter to Hippo. The notes show that "I" now means Hare, and "you" means Hippo.
3. Press **Post Monday’s letters**. Beside the first sentence, Hippo "Agrees to come to the ford." The second insults her, which you want, but it also gives you away: "But Hare has no trunk! Suspicion rises."
4. Press **On to Tuesday**. Hippo has answered "See you at the ford, then." Choose that, and it lands in your letter to Elephant. In a narrow window, open the **To Elephant** tab first.
5. Press **Post Tuesday’s letters**, and then **On to Wednesday**. Both giants have now agreed to the ford.

They still need a day, an hour and more insults. **Take back** lets you try a day again, and **Hints** helps if you're stuck.

## The rules, and which are proved

This is the only home of the rules. Under each heading, the ones that are proved come first, and hold for any tale and any moves. Every proof leaves these things out:

- **The English is only tested.** The proofs start from each sentence's meaning, which is written by hand beside its words. tales/english.tests reads every sentence that a giant can write, and has to arrive at the same meaning and tone. It works from a list of phrases, and fails on a word such as "trunk" or "not" that it can't account for. It would miss an insult or a description that's in neither its list nor the meaning.
- **Rebuilding a week is only tested.** After each move, the page writes your week down as a list of clippings, and plays it again from Monday. That has to keep every clipping, on its day and in its order.
- **The page is only tested,** apart from its asking before it replaces a week. That includes what it shows and records, which telling its buttons act on, and when it reads and writes the save.
- **Nothing is proved of a call that crashes,** as one would if a count of days overflowed.

### Clippings

These are proved:

- Whatever a giant reads is, unchanged, a sentence from one of the other giant's earlier letters. Marking its words loses none of its text.
- Each clipping is used once, and a letter holds at most three. A paste is refused exactly when the clipping hasn't arrived, is used, or won't fit.
- Posting delivers everything that's pasted, until the story is over.

These are only tested:

- A giant's letter has its answers, and then its news. If it writes the same words on two nights, those are two clippings. The giants never lie, and no sentence contradicts itself.
- The clippings in a letter can be reordered. Sending none is allowed, and isn't suspicious.

### Meaning and suspicion

These are proved:

- A giant takes a letter to be from Hare, and written on the day of posting. It works out "I", "you", "here", "your place" and counts of days from that heading, since a sentence doesn't record its author or its date.
- The facts, proposals and insults that it takes from a sentence are all that the sentence means, and nothing more. A proposal also says that its sender can come.
- A giant starts out knowing just how each animal is made, the week's weather and markets, and which days, hours and ropes suit it. It believes whatever is new in the letters that it's sent, learns nothing else, and never unlearns anything.
- A giant's suspicion is the number of sentences that it has doubted. It doubts one exactly when that states the opposite of something it already knew. The sentence still counts for whatever else it says.
- So "I have a trunk" always raises a doubt. So does a sentence that contradicts an earlier one which the same giant didn't doubt, unless one of the two contradicts itself.

These are only tested:

- Hare lives at the anthill, Elephant at the baobab, and Hippo at the wallow.
- The pencil notes give each marked word's new meaning.
- Each mention of Elephant's own trunk in his news gives Hare away.

### Plans and endings

These are proved:

- A giant agrees to a proposal exactly when it suits and, if it's a day, is still to come in the story. Letters are read at night, so the earliest meeting is the next day.
- A giant never plans on anything that it refuses, or that Hare didn't propose to it. So Hippo can write "Make it Thursday" and still have no day.
- A giant's temper follows from the insults and kindnesses that it has read.
- A week is spotless just when no sentence was doubted.
- A giant sets out on the agreed day if it also has an hour and a rope. Each morning, the story ends in the first of these six ways that fits, and otherwise goes on.

| Ending | When it comes |
|-|-|
| Found out | A giant's suspicion has reached the telling's limit. |
| The great tug of war, which is the win | Both set out for the same rope at the same hour, and both are fit to pull. |
| Friends at the rope | They meet like that, but aren't both fit to pull. |
| Tea for three | Both are fully fond of Hare. |
| The hare in the moon | A giant sets out, and doesn't meet the other. |
| Nobody came | The last day has come. |

These are only tested:

- A proposal that doesn't suit, or a day that has gone by, is turned down without suspicion. The answer that a giant is shown giving is the one that it gave.
- A plan is kept from one day to the next, but a giant forgets an agreed day if it comes before the hour and the rope are settled.
- In the handwritten tellings, three doubts expose Hare, or two in Tortoise's. Each has its own weather and refusals, and can be won spotless.

### Take back, Redo and Start over

These are proved:

- Redo is possible straight after a Take back, and undoes it exactly: the posted days, the pasted clippings, and all that was kept for Redo before.
- Cutting, peeling off and reordering leave what's kept alone, and a post that isn't a Redo drops it.
- Changing one telling's week, posting in it and redoing in it leave every other week as it was. A post loses no found ending, and adds none to another telling.
- On any screen, Start over or a link throws a week away only after you've said yes to a question. A link counts anything posted, pasted or kept for Redo as a week. This rests on Stet's experimental model of pages.

These are only tested:

- Any day can be taken back. Redo undoes the latest Take back, even one from an ending, and shows no reading.
- Redo is offered just when a day is kept, and each of today's letters holds the same clippings, in the same order, as when that day was taken back. Posting those letters is a Redo too, and shows the reading.
- What's kept is saved, and each telling has its own. It counts for nothing in the game, or on the cover.
- The question names its telling. A yes replaces just that week and drops what's kept for it, and a no changes nothing. Nothing else replaces a week, and nothing but that or a post drops what's kept.
- Leaving a question by Back or Forward counts as Cancel, and leaves no notice. Coming back to a link's address asks again.

### Weaverbird's tellings

| Level | Numbers | Last day | Doubts that expose Hare | Insults that each giant needs |
|-|-|-|-|-|
| Gentle | 1, 4, 7… | Thursday | 3 | 2 or 3 |
| Tricky | 2, 5, 8… | Friday | 3 | 3 or 4 |
| Fiendish | 3, 6, 9… | Saturday | 2 | 4 or 5 |

One rule is checked on every call: a telling is handed out only once the game has played the week in its last hint to a spotless win. All that's proved is that the check can't be skipped.

These are only tested, for all 999, as is the table:

- Every number gives a telling. It has the same weather, markets, tempers, refusals and news on every device and in every later version.
- Each giant writes a kindness, and a sentence that always raises a doubt. No telling can be won without sending on a giant's answer.
- In tricky and fiendish ones, each giant refuses something, and no news proposes a day by name. In fiendish ones, every spotless win needs an insult that's safe only on certain days.
- Within a level, every hour and every rope is the one to aim for in at least a tenth of the tellings.
- A letter has three or four sentences of news. A giant never proposes what it would refuse, and never repeats its news within a telling. No two tellings have the same news, and at most a third of one's comes again in the next number.
- The first hint names the day, hour and rope, and the second points out the trick. The third warns first, and then lists a whole win at that meeting, from Monday. The page's list is tested for just seven numbers. Hints cost nothing.

A telling's trick is that the news alone can't settle the day, the hour or the rope. That goes for one of them in a gentle telling, up to two in a tricky one, and up to all three in a fiendish one. Hare has to send an agreement back, or else fish with a false offer for an answer whose "here", "your place" or "tomorrow" will mean the right thing. About a quarter of the harder ones meet a day early, since a giant refuses the last day.

### Finding a number, and keeping count

These are proved:

- 1 January 2027 is No. 1, and each date has the number after the day before's. The numbers go round after 999, forwards and backwards.
- The counts of won and spotless numbers agree with the recorded wins. The numbers listed as begun are just the begun ones that have never been won, lowest first.
- After a win, the next number is the nearest other one not yet won, going round. There's none only if all the others are won.

These are only tested:

- The cover offers today's number, by the player's own calendar. At midnight it moves on, and an open telling stays open.
- Each number has an address, like `?telling=weaverbird&number=8`, and can be typed on the cover. It's written in digits alone, so 008 is No. 8, and +8 and 8.0 are bad. Spaces round a typed one are ignored.
- A missing or bad number shows the cover, says that the tellings run from 1 to 999, and changes nothing.
- Each number is a telling like any other, with its own week and best result, and its endings count toward the six. It's begun while it has a day posted or a clipping pasted.
- The cover shows the counts, and links to the begun numbers, with all but twelve folded away.
- A win offers the next telling. Tortoise's offers today's number, even if that has been won.

Opening a telling or making a move has to take under half a second, which is only measured by hand. With all 999 played, the page loads in 0.2 s, or up to 0.4 s if the save is damaged. A move takes up to 0.1 s, and opening a link under 0.2 s.

### Sharing a week

These are proved:

- What's written after `&week=` reads back as that very week, in that telling, on two conditions: rebuilding the week doesn't change it, and its clippings' numbers are below 255. Cut short anywhere, it gives no week in any telling.
- A link's week has nothing kept for Redo.
- Taking it into an untouched telling changes no other week, and finds no ending. A post in a week that's already over finds none either.

One rule is checked on every call: a link's week is replayed, and refused unless every move stands. It's proved that the check can't be skipped, and only tested that it agrees with making the moves one at a time.

These are only tested:

- Share is on the desk and on the ending, and changes nothing. It shows a link, with a button that copies it and says whether that worked.
- A link is the telling's full address, followed by `&week=` and at most 120 letters and digits. It holds each posted day's letters and today's clippings, in order, and the weeks that people play meet both conditions above. It needs no server, and has to work on any device and in every later version.
- Opening it puts that week on the desk, or shows its ending, with no reading. The week is saved as the player's own, to play on or take back. `&week=` then leaves the address, so a reload doesn't undo later moves.
- A link that replaces a week finds no ending either. Posting or redoing its last day counts as usual.
- A link to the very week that's on the desk changes nothing, so the sender keeps Redo.
- If a link has been cut short or altered, was made for another telling, or is refused by the check, the telling opens as it would without it, and nothing is stored. A notice says that the link's week couldn't be read, until it's dismissed or the player leaves the telling.
- With a missing or bad number, or no telling, `&week=` is ignored. An address without it opens the player's own week.

### Saving, and several tabs

These are proved:

- In each telling that it has moved in, a tab remembers the week that its latest move left, and that telling's endings.
- Adding those to a save loses no ending, makes none up, and changes no week that the tab hasn't moved in. Where it has, and the save has a time for that telling, the week with the later time is kept.

These are only tested:

- Each move is saved in the browser. A cut that's refused isn't a move. If saving fails, a warning says so, until it's dismissed or a save works.
- While there's room to save, nothing done in one tab costs another telling's week, or a found ending, apart from the known limits below.
- Once there's room, a tab's next move, in any telling, saves all its weeks and endings. Until then they're only in that tab, and closing or reloading it loses them.
- Each tab follows what the others save, even while it has moves of its own that it couldn't. The later move gets the later time. Where a tab couldn't see the other's move, the device's clock says which was later.
- A browser has no lock on its storage, so one tab can save over another's move, and the tab that made it then saves it again. So links that are opened together each show their week, and all are saved.
- A save that's cleared or damaged while a tab is open is taken as it is. The tab puts nothing back, unless its own last save had failed.
- Another tab closes a reading only by changing which days are posted in that telling, or what was sent on them.

### A damaged save

One rule is proved: a save that can be read whole is read as it is, with no notice. That includes one with an unknown or misspelled field, whose contents are then lost, even if they're all the weeks or all the endings.

These are only tested:

- A save that any earlier version wrote can be read whole. A number in it that only names no clipping is skipped without a notice.
- Damage to one telling's save never costs another's week, or a found ending. Each week and each ending that can be read is kept, even if the text is no longer JSON. The tests try a slip at every character.
- If a week's posted days and pasted clippings are whole, it stays, and only the days kept for Redo are lost.
- A notice says what was lost, with its telling or its number where that's known, or that nothing could be read. It stays until it's dismissed.
- Opening the page leaves the save untouched, unless a link brings a week, which counts as a move. The next move saves what was kept, and then the notice doesn't come back.

### On the desk

These are only tested:

- Hare's stationery has its heading printed on it, and is signed with a paw.
- The hole that a sent sentence leaves shows its words, faintly, and the day on which it was sent.
- No warning about the save covers Post, Take back or Redo.
- A window that shows one giant at a time keeps both giants' agreed day, hour and rope in view as the letters scroll.
- In high contrast, dark or light, every word can be read, the marked words are highlighted and underlined, and the tempers and today show. That's tested with Chromium's forced colors, and hasn't been tried on Windows itself.

## Known limits

- A move that another tab saves over is lost if its own tab is closed or reloaded before it has put that right. That takes about a second at most, with five links at once.
- If two links to the same telling are opened at the same moment, one's week may replace the other's without asking.
- The notice of a damaged save can name the wrong loss: a week when it was an ending, or the other way round.
- At 360 wide with a 24 px font, Tortoise's calendar loses Sunday and Saturday off its edges.

## The code

Under site/src, rules/ is the game, with no page in it. tales/ has the letters, the epilogues, and the forms of a save and a link. views/ has the screens, and art/ has the SVG. The files at the top hold the page's state:

| File | What it holds |
|-|-|
| address.stet | It says which telling is open. |
| save.stet | It keeps the player's progress, and hears other tabs. |
| play.stet | It has the game on the desk, and the moves. |
| night.stet | It opens and closes the reading. |
| questions.stet | It asks before a week is replaced. |
| links.stet | It makes and opens links. |
| today.stet | It follows today's number. |

A file's tests are beside it, and their shared helpers are in driving.tests, tales/samples.tests and rules/playing.tests. The scripts in test/ drive Chromium themselves, since a page test can't force colors, load two tabs at once, or keep a page for Back.

**Some things are said twice on purpose,** so don't merge them with the code that they check. rules/meaning.stet, rules/history.stet and the other spec functions are only for claims. rules/model.tests plays whole weeks against a plain model whose giants read the English, and save.tests plays three tabs against another. A new sentence may need its phrase added to tales/english.tests.

**Three things must never change,** since people's saves and links rely on them.

- **The handwritten letters are fixed,** because a saved week holds only its clippings' numbers. New letters belong in new tellings. tales/progress.tests fails if an edit changes what those numbers stand for in any of a hundred weeks of each telling.
- **Weaverbird's weaving is fixed.** tales/weaverbird/ makes a telling from its number whenever it's needed. plot.stet draws the meeting, the tricks and the weather from dice that the number sets. loom.stet lays down a winning week, and hides it among decoys, from 132 sentences of each giant's. weaver.stet draws again if that week doesn't win. Adding a sentence, or reordering the dice, would change nearly every telling, and weaver.tests then fails. A save writes a number twice, as in `{"weaverbird":"008-008"}`, so that a slip in one digit can't pass for another number.
- **The form of a link is fixed.** tales/link.stet writes each clipping's number as two hex digits, with `ff` between days, then a CRC-32 that covers the telling too, and a closing `z`. A later form has to end in another letter, and leave this one readable. link.tests holds links that must always open.

The page uses Stet's look, icons, dialog, tabs, toasts and extra/sortable. It leaves out extra/undo, whose history isn't saved and couldn't outlast a stray cut, and tooltips, since a word's new meaning has to stay in view, on a phone too. Warnings are drawn in the page, since a toast or Stet's own notice would lie over it. What a giant knows is a few short lists, and the begun numbers are only links, so there's no data table. A number is typed and not chosen, so its field is a plain one. A link is in a plain field too, and not in extra/code_view, since it isn't code and a refused copy needs words of its own. The clipboard is behind a port, so that a test can have it refuse.
