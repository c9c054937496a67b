# Domain Spelling Tally

This page helps you decide which misspellings of your domain deserve a yearly fee. You walk round
the office with your phone, say the name aloud, and tally how each person spells it back. The page
shows how many would have reached your site, and which names would catch the most for your money.

It has no server and looks nothing up, so the survey stays in your browser, and prices and owners
are what you enter. It's written in Stet, whose pages are experimental. It has been tried in
Chromium at the sizes of phones, but not on a real phone.

## Take a survey

Run `stet run --watch`, which needs Node 22.15 or later, and open the address that it prints. The
page opens on a sample that you can play with. Here is a survey of ten listeners.

1. Press **Start your own**, type `acme.com`, leave the prices in US dollars, and press **Start**.
2. Type the first four answers at the foot, and press **Add** after each: `acme`, `akme`, `acmy` and
   `acme.co`. Each misspelling gets a row.
3. From then on, a listener takes one tap. Tap acme.com four times and akme.com twice. The foot says
   "5 of 10 listeners" and "50%".
4. In the price list, tap .com and save a price of 12. Then price .co at 30. Part B ranks the names,
   with the totals for buying down to each line:

   | Name | Total fee | Reach |
   |-|-|-|
   | akme.com | $12 | 80% |
   | acmy.com | $24 | 90% |
   | acme.co | $54 | 100% |

5. Give Part C a budget of 25. It says "Buy akme.com and acmy.com, and reach 90% for $24 a year."
6. Press **Tick only these**. The foot now says "9 of 10 listeners", "50% → 90%" and "2 ticks catch
   4 more for $24 a year."

You can also tick names by hand. Tapping a row's fee opens a slip, where you can give the name its
own price, say who owns it, or correct your typing. The **⋯** menu starts again, copies a summary,
prints, and turns the form round for a left hand.

## Rules and limits

### Spellings

- Every listener counts in exactly one row, and rows stay in the order that they were first heard.
- Spellings that differ only in capitals or a leading www share a row. A www is dropped only before
  a dot or a space, so wwwacme.com has its own row.
- Capitals that lead to different domains get different rows, as İpek and ipek, IŞIK and ışık, and
  STRASSE and straße do. ΟΔΟΣ and οδος share the row οδοσ.
- Spaces, `https://`, a path after an ending and a final dot are dropped. A spelling with no ending
  gets the site's, and a site with none gets .com.
- Correcting a row moves its strokes, but not its price, tick or owner. If that starts a row, it
  goes last. To correct the site itself, you have to start again.
- An empty row's slip can remove it, which forgets its price, tick and owner without asking.

### Refused names

A spelling that has a row is always accepted. Any other spelling, correction or site gets the first
of these refusals that fits. Nothing is then recorded, so a refused listener isn't counted at all,
and the text stays to be edited.

1. It's typed with a part that begins with `xn--`, in any capitals. That's another way to write a
   name such as müller.de, and the page doesn't convert it, so type the name in its own letters.
2. It can't be a domain, like `salt&pepper` or `24/7plumbing`. Ask what they'd type instead.
3. It can't be registered by itself. A name needs two parts, or else three, where the last has two
   characters and the middle one has three at most, as in acme.co.uk. The refusal names its parent,
   which is its last three parts if those would be accepted, and otherwise its last two.

The page has no list of the world's endings. So it refuses acme.school.nz, which is real, and
accepts acme.123, which nobody sells. It also accepts ww.abc.io, and counts a tick on that even if
abc.io is someone else's.

An older survey opens as it was saved, even if it has names that would now be refused. Such a row
works like any other, but it can't come back once it's corrected or removed, even by Undo. If the
site is under another name, a spelling with no ending gets the parent's ending. An xn-- ending is
passed on too, so `akme` is accepted in an older survey of acme.xn--p1ai.

### Undo

- Undo takes off the newest stroke, and leaves prices, ticks and owners alone. It can't take back a
  correction, a removal or Tick only these. A spelling that was refused or only typed has no stroke,
  so Undo then takes off the listener before it.
- A misspelling's row goes with its only stroke, however the row began, unless it has its own price,
  even 0, a tick or an owner. A kept tick is still billed. A list price doesn't keep a row, and no
  other row is touched. If the spelling is heard again, its new row goes last.
- The foot says what Undo took, whatever the field holds. The text stays, and typing a name or
  pressing Add brings the usual notes back.

### Fees and owners

- A misspelling's fee is its own price, even 0, or else the current list price of its ending, and
  its row then says "list". With neither, it's unpriced, which is never treated as free. The row,
  the bill, Parts B and C and the summary all use that fee.
- An ending is everything from a name's first dot. So .uk and .co.uk differ, and an older row such
  as ww.akme.com has the ending .akme.com.
- The price list has a line for each ending that has a row or a list price. The site's comes first,
  and the rest are in the alphabetical order of the browser's language. Changing a list price
  changes nothing else. The list is saved and printed with the survey, and starts with no prices.
- A price or a budget goes from 0 to 1,000,000, in the currency that the survey began with. Anything
  else gets a message, on a price's slip at Save, or in the foot as you enter or leave a budget.
- Separators follow the browser's language, though that message doesn't. So `1,200` is accepted in
  English and refused in German, where you'd type `1200` or `1200,00`.
- A misspelling's owner is "Nobody yet", "Already ours" or "Owned by someone else". Only a name that
  nobody owns can be ticked, billed, ranked or suggested. Giving it an owner removes its tick for
  good, and keeps its own price. The site has no fee and no owner to choose.

### The figures

- A listener reaches the site by spelling the site, a name of ours or a ticked name, and never by
  spelling someone else's. The share before the foot's arrow is the one with nothing ticked.
- Those who spelled a name of ours aren't "right" or "caught". The foot's bar and legend have a part
  for them while any name is ours, even one with no strokes.
- A share is 0% only for nobody and 100% only for everybody. Otherwise it's the nearest percent from
  1 to 99.
- The bill adds up the ticked names' fees, and says how many are unpriced.
- Part B has each misspelling that has a stroke and no owner. The lowest fee per listener comes
  first, a tie goes to the name with more listeners, and unpriced names come last, with a total
  of "?".
- Part C suggests the names that catch the most listeners within the budget, for the least money. If
  choices tie, it suggests just one. It leaves out unpriced names, and says how many. So Tick only
  these unticks them, which can lower the share.

### Saving and tabs

- There's one survey at a time. Starting another asks first, unless it replaces the sample, even one
  that you've changed, or a form with no strokes, misspellings or list prices.
- A reload drops the budget, and any text that wasn't added or saved.
- Tabs share the survey, and each start makes a different one, whatever its name and currency. If
  another tab replaces the survey, its slips close, and a change that was meant for it is refused
  with a message. After an update, reload any tab that's still open.
- If a save fails, the foot says so until one works, and the browser asks before you leave. If
  another tab saves meanwhile, this tab's work stays unsaved even once there's room. If storage is
  blocked, you can tally without saving.
- A damaged survey, such as one with a listener in no row or the name `WWW.Acme.com`, is reported as
  unreadable. Nothing is then recorded until you agree to clear it.
- After a crash, the latest save takes a moment to come back, so the page shows just its title until
  storage has answered. After 3 seconds the form opens anyway, and the foot says that your work
  isn't saved. A late answer saves that work, unless it brings a later save. The page then shows the
  later save, and says that your work wasn't recorded.

### Small screens

On a screen under 360 pixels wide, or one that's as tight for its larger text, the field for a new
spelling goes above its buttons. At the tightest, a slip scrolls sideways to show its last owner.

## What's proved, and what's only tested

`stet prove` proves the claims, for every input. They're about the functions that change a survey
and work out its figures, and they don't rule out a tap that ends in an error. It's only tested that
each control calls the right function, and that the page draws, words and saves the answer.

- **Listeners and rows.** It's proved that the rows' counts add up to the listeners, that a
  correction or a removal loses nobody, and that no change reorders the rows. Only a new spelling or
  a correction starts a row, with nothing entered on it, and only a corrected or empty row goes.
- **Spellings.** It's proved that capitals from A to Z and a leading `www.` never change how a
  spelling is read, that no two rows differ only in those, and that a row's name finds it. An
  accepted spelling in a to z, digits and hyphens reads as exactly itself and the usual ending, so
  no two share a row. That assumes that Stet's unicode library leaves those characters alone. The
  assumption, the usual ending, all other characters and a www before a space are only tested.
- **Refused names.** It's proved that every new row and site passes the page's checks for shape and
  for xn--, apart from an older site's ending, and that only starting over changes the site. A name
  gets its stroke if it has a row or passes both, and otherwise changes nothing. Typing a whole xn--
  name that has no row is refused. It's only tested that those checks are the rules above, which
  names are well formed, and that other ways to type xn--, as in a pasted address, are refused.
- **Undo.** Which stroke and row it takes is proved, and that it leaves the rest alone. So is that
  adding a new spelling and undoing it gives the same survey. Its note is only tested.
- **Fees and owners.** The rule for a fee is proved, and that the bill and Parts B and C use it. So
  are the rules for a name that has an owner, and which lines the price list has. It's proved that
  setting a list price changes nothing else, and that only starting over otherwise changes one. The
  alphabetical order and the reading of amounts are only tested.
- **The figures.** The rules above are proved for who reaches the site, the rounding, the bill, Part
  B's ranking and Part C's choice. It's also proved that a fee per listener is right to the cent,
  and that the foot agrees with either part once just those names are ticked. Ticking everything
  reaches what Part B calls "the most you can reach", and no ticks reach more. Turning that into a
  percentage, Part C's count of unpriced names, and its "That's what's ticked" are only tested.
- **Starting again.** It's proved that no control passes a survey on for clearing without a yes
  about it, which relies on Stet's experimental model of a page. It's also proved that a start
  clears only that very survey, a blank form or the sample, and changes what the page tells surveys
  apart by. The step that joins those two, which reads the newest save, is only tested.
- **Saving and tabs.** These are only tested, including that older surveys open whole, that a
  change goes only to the survey that it was meant for, and that an early tap loses nobody.

Four rules are checked on every call: that a typed name comes out tidy, that a new site can be
registered, that a start's id differs from the last, and that a saved survey is sound. It's only
tested that the first never refuses a good name.

`stet test` takes eight random walks of 80 moves, and compares the page with a plain model after
each move. Other tests cover several tabs, full storage, the keyboard, 1,000 listeners, and amounts
in English and German. The print layout, the dark colors, Part B's gauges, and that Print asks the
browser to print were checked only by hand.

`stet test --scripts` adds the scripts in test/, which kill Chromium, hold back or block its
storage, freeze a tab and enlarge the text. Run them after any change of toolchain. The wait after a
crash relies on Stet answering a read only once it has put back what the crash took, and its guides
don't promise that.

## The code

`stet release` writes the site to site/dist. The code is in site/src, with its tests and styles.

| Kind | Files |
|-|-|
| Rules | domain, admission, survey, sheet, endings, reach, ranking, budget, proofreading |
| Proofs alone | agreement, and the lemmas in proofs/ |
| Words | wording, summary, currency |
| State | safekeeping (storage and its guards), saved (what views read and change), hand, sample |
| Views | app, rows, margin, strokes, spelling, price_list, totals, entry, note, menu, verdict, planner, name_field |
| Dialogs | slip, price_form, details, respell, new_survey |
| Tests' helpers | person (steps), stored (saved surveys), controls, helpers, model |

The page uses Stet's look, icons, dialog, menus and toasts, and extra/data_table for Part B. It
leaves out these parts, which might have fitted:

- **extra/data_table** isn't used for the tally or the price list. They're thumb-sized buttons that
  must never be sorted or split into pages, and their cells swap sides for a left hand.
- **extra/undo** restores whole earlier versions, so it would take back prices and ticks too.
- **widgets/combobox** would suggest spellings, which invites recording a near miss as a known one.
- **extra/diff_view** marks lines and words, but a misspelling needs letters, which `diff` finds.
- **widgets/tabs** would hide the ranking from the ticks.
