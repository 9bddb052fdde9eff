# Reviews

## 9 January 2027, at c472e3f

Four bugs, all in saving. I found none in the rules of play, or in writing and reading a link.

**What I tried,** on the built page in Chromium: 26 sessions of random cuts, reordering, posts, Take back, Redo and Start over, in which 279 shared links each gave the same screen in a new browser. Spoiled, padded and huge links. A link's question with Enter, Escape, Back and Forward. Double clicks on the main buttons at seven window sizes, and Share on small phones. Several tabs, full and blocked storage, and damaged saves. With the other 998 numbers played, a link opened in 0.2 s, or 0.3 s on a damaged save.

### Bugs, worst first

The stored text below is under `hare-handles-the-mail` in localStorage.

**1. Links that are opened together lose all but one of their weeks, without a word.**

- Input: with no save, open these in two tabs at once, as "Open all" on a folder of bookmarks would: `/?telling=weaverbird&number=1&week=00ff7c9ce9b5z` and `/?telling=weaverbird&number=2&week=00ff6e29465bz`. Each has one clipping posted on Monday.
- Right: both tabs are on Tuesday, and both weeks are saved. A link's week "is saved as the player's own", and nothing done in one number changes another's week.
- Seen: one tab is on Tuesday. The other is on Monday with no notice, `&week=` has left its address, and its week isn't in the save. Of five links, one week was kept. Two lost a week in 10 tries of 10 when opened together, in 9 of 10 at 50 ms apart, and never at 100 ms or more.

**2. After one failed save, a move in another tab stops the first tab from saving until it's reloaded, and that loses its games.**

- Input: with no save, fill the site's storage. In Grandmother's telling, cut "You are a very foolish animal.", and dismiss the warning. Free the storage. In a second tab, cut any sentence in Crocodile's, and close that tab. In the first, win Grandmother's, and reload.
- Right: the win is kept, since there was room for every move after the first. It is kept if the second tab is left out.
- Seen: none of the first tab's moves is stored, and no new warning shows. After the reload Grandmother's is on an empty Monday, and the cover says "Play" and 0 endings of 6. If the warning isn't dismissed, it stays, and the win is lost just the same.

**3. Damage to only what's kept for Redo can cost the whole week.**

- Input: open Grandmother's on this save, which has one stray comma, after the 9: `{"weeks":[["grandmother",{"posted":[[4,6,0,2]],"draft":[13,14,16,8,11],"kept":[{"sent":[13,14,16,8,11],"next_draft":[9,]}]}]],"found":[]}`. Cutting the text short just before `"next_draft"` does the same.
- Right: Tuesday, with five clippings pasted, and a notice that the days kept for Redo were lost. README.md says that weeks are kept even if the text is no longer JSON, and "If only what's kept for Redo is damaged, the week stays." It does stay with `[-1]` there.
- Seen: an empty Monday, and "Your save couldn’t be read, so everything starts afresh. Lost: your week in “A Length of Rope”." The next cut saves the empty week in its place.

**4. The notice of a damaged save can name the wrong loss.**

- Input: open Grandmother's on this save, which lacks the colon after `"telling"`: `{"weeks":[["grandmother",{"posted":[[4,6,0,2],[13,14,16,8,11],[9]]}]],"found":[{"telling""grandmother","ending":"tug_of_war","is_spotless":true}]}`.
- Right: the notice says that a found ending was lost, or at least doesn't say that the week was. README.md: "A notice says what was lost".
- Seen: "Lost: your week in “A Length of Rope”", above that very week's ending, which is intact. The win is what has gone, and it isn't mentioned: the cover says "Carry on" and 0 endings of 6. It happens the other way too: change the `[` before a week's telling to `:`, and the week is lost while the notice names an ending.

### For the owner to decide

Each of these follows from what README.md says, and I saw each one.

- **Should a slip in a field's name get a notice?** Change `"weeks"` to `"week"`, and every telling's week is gone. Change `"found"` to `"fund"`, and every win and ending is. Change `"posted"` to `"postd"`, and that telling is back on Monday. There's no notice, and the next move saves the loss. The old text is copied to another key, which the page never offers.
- **Should a link stay in the address while its week can't be saved?** With storage full, the week opens under the warning, but `&week=` still leaves the address. A reload then gives an empty Monday, and the player has to find the link again.
- **Should a link ask when it only carries the player's own week further?** Post Monday on a laptop, play on to Wednesday on a phone, and open the phone's link on the laptop. It warns that your letters "will be thrown away", though the link has them all. It also asks when the letters are the same, and only the other giant's was pasted first. The ticket has no such question, and README.md's reason for it is that a week would be lost.

## 9 January 2027, again, at 1d53cf1

Two more bugs, both in how the page is drawn. Neither loses data. I found none in the rules of play, Weaverbird's tellings, or today's number. The code hasn't changed since the review above, so its four bugs are still open, and I didn't try them again.

**What I tried,** on the released page in Chromium:

- **All 999 numbers,** each won by its last hint, one after another through Next. Every win was spotless and at the first hint's meeting, and the cover then counted 999. A script of my own also checked their levels, letters and tricks against README.md.
- **500 random weeks,** against a model of my own that reads the giants' answers as English. Plans, tempers, suspicion and endings always agreed, and all six endings came up.
- **Today's number** on each side of midnight, on nine dates in 14 time zones, and in four other locales. It always followed the browser's own date.
- **The controls:** keys alone, touch, dragging, and moving a clipping while another tab changes the week. Back at each dialog on the desk, and returning to a frozen or cached tab.
- **The look:** widths from 280 to 1920, large text, dark mode and high contrast. I didn't try a screen reader, or another browser.

### Bugs, worst first

**5. In a dark high-contrast theme, "I", "you", "here", "tomorrow" and every other marked word are invisible.**

- Input: turn on dark forced colors, which is what Windows' dark contrast themes do. In Chromium's DevTools, under Rendering, emulate `forced-colors: active` and `prefers-color-scheme: dark`. Open `/?telling=grandmother`.
- Right: Elephant's letter reads "I could lift you with the tip of my trunk." The whole puzzle turns on those words, and How to play says to mind them.
- Seen: "_ could lift ___ with the tip of __ trunk.", with blanks where I've put lines, since the words are black on black. It's the same in the giants' letters, the pasted clippings and the reading. In Tortoise's, "I might fit you in, in three days." shows only "might fit" and "in,". Ordinary dark mode is fine.

**6. Going Back from Start over's question leaves a notice lying over Post and Take back.**

- Input: at 390×800, with no save, open Grandmother's from the cover, post Monday, and close the reading. Press Start over, and then the browser's Back instead of Cancel. Open Grandmother's again, and tap Post.
- Right: Tuesday is posted. README.md says that warnings are drawn in the page "since a toast or Stet's own notice would lie over it", and the ticket "Stop losing the player's letters" called a notice that covers Post a fault.
- Seen: the tap does nothing. "This page changed before you could answer “Go back to Monday?”" lies over Post, Take back and the calendar, and over Redo if that's offered. It was still there after a minute, a cut and a move to another telling. The buttons work once it's dismissed, or the page is scrolled to its very foot. It's the same at 740×360, and at 1366×768 it covers Take back and Redo.

### For the owner to decide

- **Should the desk fit a phone with very large text?** At 360×800, with the browser's font size at 24 instead of 16, Tortoise's calendar shows only Monday to Friday. Sunday and Saturday, which is the day to aim for, are off the edges and can't be scrolled to. At the usual font size it fits from 320 wide.
