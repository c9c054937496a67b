# Reviews

The bugs in these two reviews have been fixed. The gaps stay, as limits that README.md gives.

## 2027-01-08, second review, of 8751607

Four bugs, each of which needs an unusual situation. The first loses listeners. The code hasn't
changed since the review below, so its two bugs are still open.

### What was tried

The built page, in Chromium with touch, where the review below didn't look. Not a real phone.

- Tapping just as the page opens after a killed browser. Frozen tabs, and two windows tapped in turn.
- Surveys saved by real builds of four earlier versions, with odd names. All opened unchanged.
- Storage that's blocked, a clock set back, and the page served from a subfolder over plain HTTP.
- A keyboard that composes its text, amounts typed a key at a time, Escape on a slip and on the
  question, and taps on a row and on Undo while the budget is invalid.
- Hebrew, Arabic, Turkish and xn-- names, and endings such as .constructor and .5.
- Larger text, a phone on its side, dark and forced colors, and the labels for a screen reader.

### Bugs, worst first

**1. After the browser is killed, a tap just as the page opens loses the latest listeners for good.**

- Input: start a survey of acme.com, add `akme`, and quit the browser normally. Open it again, tap
  acme.com ten times, wait 2 seconds, and kill the browser with SIGKILL. Open the page, and tap
  akme.com as soon as the rows show.
- Right answer: acme.com 10 and akme.com 2, or a refused tap. The ten were saved, since without the
  tap they come back, and SPEC.md says that every listener counts.
- What it did: acme.com 0 and akme.com 2, with no message, and the same after a reload. If the survey
  was started on a first visit, just before the kill, the tap goes to the sample, and the whole
  survey is gone.
- The tap has to come before the count changes by itself. That took under 0.1 s, or up to 0.35 s
  with the processor slowed six times. To hit it, send touches every 20 ms while the page loads, and
  let only the first click on a row through. Six of seven tries lost listeners.

**2. An accented name and its xn-- form count as two names, so Part C says to buy the site itself.**

- Input: start a survey of `https://xn--mller-kva.de/`, which is the address that a browser makes of
  müller.de. Add `müller` twice and `mueller` once, price .de at 10, and enter a budget of 10.
- Right answer: 2 of 3 listeners reach the site, since both forms are one domain. Refusing the xn--
  form would do too.
- What it did: "0 of 3 listeners", and "Buy müller.de, and reach 67% for $10 a year." The only hint
  is that the heading shows the xn-- form. In a survey of müller.de, that form counts as lost.

**3. A row's slip in a sleeping tab saves into a new survey of another name or currency.** This goes
beyond bug 2 below, where the name and the currency are the same.

- Input: in one tab, start a survey of acme.com in dollars, add `akme`, open its price and type `99`.
  Freeze that tab, as a phone may, by DevTools' `Page.setWebLifecycleState`. In a second tab, start
  acme.com again in rupees, add `akme` and price it at 900. Wake the first tab, and press Save.
- Right answer: the slip closes, as it does if the tab stays awake, or Save is refused. README.md
  says "A tap on one that another tab has since replaced is refused."
- What it did: the slip stayed open with its 99, its label changed from USD to INR, and Save replaced
  ₹900 with ₹99, with no message.
- An owner goes across too. So does a price if the new survey is of akmee.com, and the first tab
  left the page and came Back in place of being frozen.

**4. With large text, the field for a new spelling shows nothing that's typed.**

- Input: on a screen of 360 by 740, set the browser's font size to 24 pixels, which is 150%, and type
  `flourandthime` at the foot.
- Right answer: the field shows the spelling, so that a typo can be seen and mended.
- What it did: the field was 28 pixels wide, with 2 for its text, and no placeholder to say what it's
  for. Add still works, and the note above gives the name. The foot also dropped its bar and the bill.
- At 260 pixels wide, which is a 390-pixel phone zoomed to 150%, the field shows two letters.

### For the owner to decide

These are gaps that README.md names, besides those below. Each was tried, and could hurt a user.

- **A wrong correction can't be taken back.** Correct akme.com, with 3 listeners, to `acme`, and they
  count as right for good. Undo then takes off the newest listener, whoever that is.
- **Tick only these unticks unpriced names.** Add `acme`, `akme` three times and `acmy`, tick akme.com
  and price acmy.com at 10. With a budget of 50, the button takes the share from 80% to 40%.
- **Removing an empty row forgets its owner, unasked.** If that name is heard again, it can be ticked
  and counted, though it was marked as someone else's.
- **Turkish capitals split a row,** though SPEC.md says that capitals never do. In a survey of
  ipek.com.tr, `İpek` and `İPEK` count as lost.
- **A mistyped site can't be corrected** without clearing every listener. Until then, those who spell
  it right count as lost, unless their row is marked "Already ours".

## 2027-01-08, of 949f0f4

Two small bugs. No total, fee or suggestion was added up wrongly, and nothing panicked.

### What was tried

The built page, in Chromium with touch, at widths from 320 to 412 pixels. Not a real phone.

- 1,000 random moves against a model written for this review, comparing the rows, the price list,
  the foot, Part B, and Part C's answer against every possible choice. Nothing differed.
- Some 60 odd spellings, and 20 amounts in each of 10 languages, each opened and saved again.
- Quick taps on a row and on Undo, and double taps on the buttons of the slips and the menu.
- Two tabs, going Back to an old tab, full storage, a killed browser and the print layout. A save
  that was cut short, and older surveys, were tried in the simulated browser.
- 300 spellings and 3,000 listeners. A tap took under 0.1 s, or 0.6 s with a large budget entered.

### Bugs, worst first

**1. Undo removes a listener and a row without its note, if the field holds a spelling.**

- Input: in a new survey of acme.com, add `acme` and `akme`. Type `ww.akme.com` and press Add, which
  refuses it. Press Undo.
- Right answer: akme.com goes, and the foot says "Took a stroke off akme.com, and removed its row".
  README.md and the ticket promise that note with no exception. It matters most here, since someone
  who meant to take back the typo has taken the listener before it.
- What it did: akme.com went, and the share went from 50% to 100%, but the note was still
  "ww.akme.com can’t be registered by itself. It’s part of akme.com."
- It's the same with `ackme` typed and not yet added. The note stays "Starts a row for ackme.com",
  and after Add, Undo's note never shows.

**2. A change meant for a cleared survey goes into the new one, if it has the same name and
currency.** That's how someone would start again after a practice round.

- Input: in one tab, start a survey of acme.com, add `akme`, tap the price list's .com and type `99`.
  In a second tab, start a new survey of acme.com, and clear the old one. In the first, press Save.
- Right answer: the slip closes, or Save is refused, as when the new survey is of other.com.
  README.md says "A tap on one that another tab has since replaced is refused."
- What it did: the slip stayed open, and the new survey got .com at $99, with no message.
- A tap on a row does it too, in a tab that hasn't yet heard of the new survey. In the simulated
  browser, show acme.com with akme.com as someone else's, store a new survey of acme.com with
  `is_heard: false`, and tap akme.com. The new survey got that listener, in a row with no owner.

### For the owner to decide

README.md names each of these gaps, and the tickets chose some of them. Each was tried, and could
hurt a user.

- **Someone else's name can count through a name under it.** In a survey of bit.ly, add `bit`, `bat`
  and `ww.bat.ly`, mark bat.ly as someone else's, and tick ww.bat.ly. The foot says 2 of 3, and only
  1 would arrive. An older survey's ww.akme.com does the same.
- **Any two parts pass as a name.** In a survey of stjohns.com, `St. Johns` starts a row for
  st.johns, and counts as lost. `acme.c`, `acme.123` and `co.uk` pass too, though nobody sells them.
- **A refused listener isn't counted at all,** so the share looks better than it is. `wwww.acme.com`
  is refused, and so is the real name `acme.school.nz`.
- **Undo keeps a row that has a price, a tick or an owner,** which is README.md's open question. A
  kept tick is still billed. Add `acme` and `akme`, price .com at 12, tick akme.com and press Undo:
  the foot says "1 tick catches 0 more for $12 a year.", and Part B doesn't list the name.
- **One Undo removes an older row such as ww.akme.com for good.** Typing it again is refused.
- **Real answers tallied on the sample are cleared unasked** when a survey is started.
- **A tab whose save failed stops saving once another tab has saved,** even when there's room again.
  Its later strokes, and even a new survey, stayed unsaved. The foot does go on saying so.
- **A tab from before the price list drops the list** at its next tap.
