# Domain Spelling Tally

Which misspellings of your domain deserve a yearly fee? Walk round the office with your phone, say
the name aloud, and tally how each person spells it back. The page looks like a printed survey form.
It has no server, and keeps the survey in your browser.

It opens on a sample, so play with that and then press **Start your own**.

- **Tap a row** for each listener. Type a new spelling once, at the foot, and it gets a row.
- **Tap a row's price** to enter its own price, to say who owns it, or to correct your typing.
- **Tap a line of the price list** to price every name with that ending at once.
- **Tick the names to buy,** and the foot shows how the share that reaches the site grows.
- **Part B** ranks the names by what each listener costs. **Part C** picks the best for a budget.
- **The ⋯ menu** starts again, copies a summary, prints, and turns the form round for a left hand.

It's written in Stet, whose pages are experimental. It has been tried only in Chromium, at the sizes
of phones, and not on a real phone.

    stet run --watch    # serves it, with Node 22.15 or later
    stet test           # runs the tests, some of them in Chromium. --scripts adds those in test/
    stet prove          # proves the claims
    stet release        # writes the site to site/dist

## Opening

After a crash, the latest save comes back a moment after the page opens. So the page shows just its
title until the browser's storage has answered, and your first tap goes to the survey as it was last
saved. Storage that's blocked answers at once, and you can tally without saving.

If there's no answer in 3 seconds, the form opens anyway, and the foot says that your work isn't
saved. An answer then saves it, unless it brings a later save. In that case the later save is shown,
with "Your work since the page opened wasn’t recorded, since a later save was found."

## Undo

Undo takes off the newest stroke. If that was a misspelling's only stroke, its row goes in the same
tap, and the foot says "Took a stroke off ackme.com, and removed its row". It makes no difference
how or when the row began. Undo's note shows whatever the field holds. The text stays, and typing or
pressing Add brings the usual notes back.

- The site's row always stays.
- A row stays if it has its own price, even 0, a tick or an owner. A list price doesn't keep it.
  A tick that's kept is still billed.
- No other row is touched, even an empty one. Tap an empty row's price to remove it, which
  forgets its price, tick and owner without asking.
- A removed spelling that's heard again starts a new row, which goes last.
- Adding a spelling that has no row, and then pressing Undo, leaves the survey just as it was. One
  that was refused or only typed has no stroke, so Undo then takes off the listener before it.

## Which names are accepted

A new spelling, a correction or a new survey's name has to be one that can be registered by itself.
Once a leading www is dropped and any missing ending is added, the page counts the parts between the
dots:

- Two parts are accepted.
- Three are accepted only if the last has two characters and the middle one has three at most, as in
  acme.co.uk or acme.com.au.
- Anything else is refused as part of its parent. That's the last three parts if those would be
  accepted, and else the last two. Nothing is recorded, and the text stays to be edited.

The page has no list of the world's endings, so the rule has limits: ww.abc.io gets through, and
acme.school.nz doesn't. A listener whose spelling is refused isn't counted at all.

A name is also refused if it's typed with a part that begins with `xn--`, in any capitals, unless it
names a row of this survey. That's another way to write a name such as müller.de, and the page
doesn't convert between the two. It says "Type this name in its own letters, such as müller.de, and
not in its xn-- form.", ahead of any other refusal. Nothing is recorded, and the text stays.

An older survey may have names that these rules refuse. It opens as it was saved. Such a row works
like any other, so it can be ticked and counted, and typing its whole name finds it. Once it's
corrected or removed, even by Undo, it can't come back. If the site is under another name, a
spelling with no ending gets the ending of the site's parent. An ending in the xn-- form is passed
on too, so `akme` is accepted in an older survey of acme.xn--p1ai.

## Fees and the price list

A misspelling's fee is its own price if it has one, even 0. Otherwise it's the current list price of
its ending, and its row says "list". With neither, it's unpriced. The row, the bill, Parts B and C
and the summary all use that fee.

- An ending is everything from a name's first dot, so .uk and .co.uk differ. An older row such as
  ww.akme.com has the ending .akme.com.
- An ending has a line if any row has it, the site's included, or if it has a list price. The site's
  comes first, and the rest are in the alphabetical order of the browser's language.
- Changing the list never changes an own price, a stroke, a tick or an owner. Undo changes no
  list price, though an unpriced ending's line goes with its last row.
- The list is saved with the survey, shared by tabs, and printed. The sample and each new survey
  start with no list prices, and a form that has one isn't blank.
- If Part B has unpriced names, a budget's answer is followed by their number.

## Owners

A misspelling's owner is "Nobody yet", "Already ours" or "Owned by someone else". Only a name that
nobody owns can be ticked, billed, ranked in Part B or suggested.

- Listeners who spelled a name of ours reach the site, whatever is ticked. They're in the share
  before the foot's arrow, and Parts B and C build on that. They aren't "right" or "caught".
- While any name is ours, even one with no strokes, the foot's bar and legend have a part for it.
- Changing the owner keeps a row's own price. Going back to "Nobody yet" leaves it unticked.

## The rules, and how each is checked

The proofs know a name only by its shape, as in "Which names are accepted". So a name that nobody
sells, such as acme.123, can still get a row. And ww.abc.io can be ticked and counted even when
abc.io is someone else's.

| Rule | Proved | Only tested |
|-|-|-|
| Every listener counts in exactly one row. | Each stroke belongs to one row, and the rows' counts add up to the number of listeners. Correcting or removing a row loses nobody. | |
| Spellings that differ only in capitals or a leading www share a row. | Capitals from A to Z, and a leading `www.`, never change how a spelling is read. No two rows differ only in those, and a row's name finds that row, with or without them. | Other capitals, such as É. A www before a space. Which new names are well formed. |
| Different names get different rows. | An accepted spelling made only of a to z, digits and hyphens reads as exactly those characters, a dot and the usual ending, and no two such spellings share a row. Both assume that Stet's unicode library leaves those characters alone. | That assumption. That the usual ending is the site's. Spellings with any other character. |
| A name that can't be registered never gets a new row, and never becomes the site. | Every new row, and a new survey's site, passes the page's check of a name's shape. Only starting over changes the site. A name gets its stroke if it has a row, or passes both this check and the next rule's. Any other changes nothing. | That this check is the rule in "Which names are accepted". What a refusal says. |
| A name in its xn-- form never gets a new row, and never becomes the site. | No new site has a part that begins with `xn--`. Nor does a new row, apart from the ending that an older site passes on. Typing such a whole name, with any capitals from A to Z, is refused unless it has a row. | Finding those parts, and that ending. Other ways to type the name, as in a pasted address. The message. |
| An older survey opens, with every listener, price and mark. | | All of it. |
| Someone else's name never counts as reaching the site. | The number reached is exactly those who spelled the site, a name of ours or a ticked name. Someone else's name can't be ticked, and loses any tick that it had. | |
| A name of ours always counts, once, and is never billed or suggested. | Its listeners are counted as reached, and not as right or caught. It loses any tick and can't get another, so it's never in the bill. It's in neither Part B nor any budget's suggestion. The share before the arrow is the one with nothing ticked. A change of owner keeps the row's own price. | Its stamp, its part of the bar and legend, and the summary. |
| A name has the same fee everywhere. | A fee is the name's own price, or else the list price of all that follows its first dot. The bill and Parts B and C use that fee. | That the row and the summary show it, and when a row says "list". |
| Changing a list price changes nothing else. | It sets or clears that ending's price, and leaves every other ending, own price, stroke, tick and owner alone. The only other way to change a list price is to start over. | |
| The price list has the right lines. | It has the site's ending first, and each ending that has a row or a list price, once, and no other. | That the rest are in alphabetical order. |
| Undo removes the last stroke, and leaves prices and ticks alone. | It removes that stroke, and no other. No own price, list price, tick or owner is changed or lost. | |
| Undo takes an emptied row away. | It removes a row just when it takes a misspelling's only stroke, and that row has no own price, tick or owner. Every other row stays as it was, in its order. | The note at the foot, whatever the field holds. |
| Undo takes a new spelling back completely. | Adding an accepted spelling that has no row, and then undoing it, gives the same survey, with its rows in the same order. | That the page then shows the same rows, price list and totals. |
| Rows stay in their order. | No change reorders them. Only a new spelling or a correction starts one, which goes last, with no own price, tick or owner. Only a corrected or an empty row is ever removed. | |
| The bill is what the ticked names cost. | It's the sum of their fees, with a count of those that have none. | Its wording. |
| A rounded share doesn't mislead. | It's 0% only for nobody, and 100% only for everybody. Otherwise it's the nearest percent from 1 to 99. | |
| Part B puts the best value first. | It has each misspelling that has a stroke and no owner, once, and no other. The lowest fee per listener comes first, a tie goes to the name with more listeners, and unpriced names come last. The fee per listener is right to the nearest cent. | |
| A budget's suggestion is the best that it can buy. | It's within the budget, and has only Part B's priced names, each at most once. No other choice of those within the budget catches more, or as many for less. | When it says "That's what's ticked". The number that it gives as not considered. |
| Parts B and C agree with the foot. | Ticking just the suggestion, or just Part B's names down to any line, gives the foot the same share and fee. Where Part B has "?", the bill has an unpriced name. No choice of ticks reaches more listeners than "the most you can reach", and ticking everything reaches that many. | Turning that most into a percentage. |
| Your own survey is cleared only after a yes. | Two halves are proved. No control passes a survey on for clearing without a yes about it. And starting over clears only that very survey, a form with no strokes, misspellings or list prices, or the sample, even with your strokes on it. | The step that joins the halves, which reads the newest save from any tab. The question's wording. |
| A tap or a slip changes only the survey that it was shown for. | Starting over always changes what the page tells surveys apart by. That the new id differs from the last is checked on every call. | That every control compares it, and that slips close. |
| However soon you tap, no saved listener is lost, and no tap vanishes without a message. | | All of it. |

**Checked as it runs.** The page tidies each typed name, by dropping capitals, a leading www and the
like. That the result is tidy is checked on every call, and again before it gets a stroke or a row.
It's only tested that this check never refuses a good name. A new site's shape is checked again as
its survey starts. A saved survey is checked whenever it's read. One with a name such as
`WWW.Acme.com`, or a listener in no row, is reported as unreadable. Nothing is then recorded until
you agree to clear it, which is only tested.

**Where the proofs stop.** They don't rule out a tap that ends in an error. They're about the
functions that change a survey and work out its figures. It's only tested that each control calls
the right one, on the survey that was on screen, and that the page draws and saves the answer. The
one proof about the controls is the last rule's yes, and it relies on Stet's experimental model of a
page.

**The page's tests** take eight walks of 80 moves, with strokes, Undo, ticks, owners, own and list
prices, corrections, removals, budgets and reloads. After each move they compare the rows, the price
list, the foot and Parts B and C with a plain model. Others try those changes just after another tab
has saved or started again, on an unreadable survey and with storage full. Some go through the page
by Tab, print a long Part B, add up 1,000 listeners, or enter good and bad amounts in English and
German. The print layout, the dark colors, Part B's small gauges, and that Print asks the browser to
print were checked by hand alone.

**The scripts in test/** drive the built site in Chromium. They kill the browser and tap as the page
opens, hold back or block its storage, freeze a tab, and type in every field with larger text. The
wait at opening relies on Stet answering a read only after it has put back what a crash took. Its
guides don't promise that, so run these after any change of toolchain.

## Other things that you'll notice

- A spelling with no ending gets the site's, and a site with none gets .com. Spaces, `https://`, a
  path after an ending and a final dot are dropped. What can't be a domain, such as `salt&pepper` or
  `24/7plumbing`, is refused, so ask the listener what they'd type instead.
- A www is dropped when a dot or a space follows it. So wwwacme.com has a row of its own, since it
  would have to be registered separately.
- Capitals that lead to different domains get different rows, as İpek and ipek, IŞIK and ışık, and
  STRASSE and straße do. ΟΔΟΣ and οδος share a row, which is shown as οδοσ.
- The company's own name has no fee, and no owner to choose. Its listeners always reach the
  site. If it was mistyped, start again.
- Rows stay in the order that they were first heard, so that your thumb can learn them.
- Undo takes back only strokes. Correcting or removing a row, and Tick only these, can't be taken back.
- Correcting a row moves its strokes, but not its price or marks, which were about another name.
- A name with no fee isn't treated as free. The bill mentions it, and a budget leaves it out. So
  Tick only these unticks it, which can lower the share.
- Names with the same fee can tie for a budget, and then just one of the best choices is suggested.
- A price or a budget goes from 0 to 1,000,000, in the currency that was chosen when the survey
  began. Anything else gets "Enter an amount from 0 to 1,000,000, such as 12 or 9.50." A price gets
  that on its slip, at Save. A budget gets it in the foot, at Enter or as you leave the field.
- The separators in an amount follow the browser's language, though that message doesn't. So `1,200`
  is accepted in English, and refused in German, where you'd type `1200` or `1200,00`.
- There's one survey at a time. Starting another asks first, unless it replaces the sample or a
  blank form. The sample is cleared unasked even if you've changed it.
- On a screen under 360 pixels wide, or one that's as tight for its larger text, the field for a new
  spelling goes above its buttons. At the tightest, a slip scrolls sideways to show its last owner.
- A reload drops the budget, and text that wasn't added or saved.
- Tabs share the survey, and each start makes a different one, whatever its name and currency. A
  slip for a survey that another tab has replaced closes. If its tab hasn't yet heard, any change is
  refused with "That wasn’t recorded, since another tab has started a new survey."
- After an update, reload any tab that's still open. An older page doesn't tell two starts apart if
  their name and currency match, and its first save looks like a new survey to this one. The page
  from before the price list drops the list when it saves, and can't read a name of ours.
- If a save fails, the foot says so until one works, and the browser asks before you leave. If
  another tab saves meanwhile, this one's work stays unsaved even once there's room.
- The page looks nothing up. Prices and owners are what you enter.

## The code

It's all in site/src, with each file's tests and styles beside it.

| | |
|-|-|
| Rules | domain, survey, sheet, endings, reach, ranking, budget, proofreading |
| Proofs alone | agreement, and the lemmas in site/src/proofs |
| Words | wording, summary, currency |
| State | saved, sample |
| Views | app, rows, strokes, spelling, price_list, totals, entry, menu, verdict, planner, name_field |
| Dialogs | slip, price_form, details, respell, new_survey |

It uses Stet's look, icons, dialog, menus and toasts, and extra/data_table for Part B. These parts
might have fitted, and were left out:

- **extra/data_table, for the tally itself and the price list.** Each is a list of thumb-sized
  buttons, which must never be sorted by a tap or split into pages, and whose cells swap sides for a
  left hand.
- **extra/undo** restores whole earlier versions, so it would take back prices and ticks too.
- **widgets/combobox** would suggest spellings, which invites recording a near miss as a known one.
- **extra/diff_view** marks lines and words, and a misspelling needs letters. The `diff` library
  finds those.
- **widgets/tabs** would hide the ranking from the ticks. The form is one sheet that scrolls.
