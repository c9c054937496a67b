# Reviews

## 2027-01-08, of 949f0f4

Two small bugs. No total, fee or suggestion was added up wrongly, and nothing panicked.

### What was tried

The built page, in Chromium with touch, at widths from 320 to 412 pixels. Not a real phone.

- 1,000 random moves against a model written for this review, comparing the rows, the price list,
  the foot, Part B, and Part C's answer against every possible choice. Nothing differed.
- Some 60 odd spellings, and 20 amounts in each of 10 languages, each opened and saved again.
- Quick taps on a row and on Undo, and double taps on the buttons of the slips and the menu.
- Two tabs, going Back to an old tab, full storage, a killed browser and the print layout. A save
  that was cut short, and older surveys, were tried in the simulated browser.
- 300 spellings and 3,000 listeners. A tap took under 0.1 s, or 0.6 s with a large budget entered.

### Bugs, worst first

**1. Undo removes a listener and a row without its note, if the field holds a spelling.**

- Input: in a new survey of acme.com, add `acme` and `akme`. Type `ww.akme.com` and press Add, which
  refuses it. Press Undo.
- Right answer: akme.com goes, and the foot says "Took a stroke off akme.com, and removed its row".
  README.md and the ticket promise that note with no exception. It matters most here, since someone
  who meant to take back the typo has taken the listener before it.
- What it did: akme.com went, and the share went from 50% to 100%, but the note was still
  "ww.akme.com can’t be registered by itself. It’s part of akme.com."
- It's the same with `ackme` typed and not yet added. The note stays "Starts a row for ackme.com",
  and after Add, Undo's note never shows.

**2. A change meant for a cleared survey goes into the new one, if it has the same name and
currency.** That's how someone would start again after a practice round.

- Input: in one tab, start a survey of acme.com, add `akme`, tap the price list's .com and type `99`.
  In a second tab, start a new survey of acme.com, and clear the old one. In the first, press Save.
- Right answer: the slip closes, or Save is refused, as when the new survey is of other.com.
  README.md says "A tap on one that another tab has since replaced is refused."
- What it did: the slip stayed open, and the new survey got .com at $99, with no message.
- A tap on a row does it too, in a tab that hasn't yet heard of the new survey. In the simulated
  browser, show acme.com with akme.com as someone else's, store a new survey of acme.com with
  `is_heard: false`, and tap akme.com. The new survey got that listener, in a row with no owner.

### For the owner to decide

README.md names each of these gaps, and the tickets chose some of them. Each was tried, and could
hurt a user.

- **Someone else's name can count through a name under it.** In a survey of bit.ly, add `bit`, `bat`
  and `ww.bat.ly`, mark bat.ly as someone else's, and tick ww.bat.ly. The foot says 2 of 3, and only
  1 would arrive. An older survey's ww.akme.com does the same.
- **Any two parts pass as a name.** In a survey of stjohns.com, `St. Johns` starts a row for
  st.johns, and counts as lost. `acme.c`, `acme.123` and `co.uk` pass too, though nobody sells them.
- **A refused listener isn't counted at all,** so the share looks better than it is. `wwww.acme.com`
  is refused, and so is the real name `acme.school.nz`.
- **Undo keeps a row that has a price, a tick or an owner,** which is README.md's open question. A
  kept tick is still billed. Add `acme` and `akme`, price .com at 12, tick akme.com and press Undo:
  the foot says "1 tick catches 0 more for $12 a year.", and Part B doesn't list the name.
- **One Undo removes an older row such as ww.akme.com for good.** Typing it again is refused.
- **Real answers tallied on the sample are cleared unasked** when a survey is started.
- **A tab whose save failed stops saving once another tab has saved,** even when there's room again.
  Its later strokes, and even a new survey, stayed unsaved. The foot does go on saying so.
- **A tab from before the price list drops the list** at its next tap.
