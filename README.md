# Engineering Branch Allotment

This is a page for a college's admissions office. It allots places by rank, preference and reserved
category over several rounds, and explains each candidate's result. It's meant for made-up or anonymous
candidates. It has no server, and keeps its data in the browser. It's written in Stet, whose pages are
experimental, and has been tried only in Chromium.

    stet run --watch                  # serves the page, and prints its address
    stet prove --thorough             # proves the claims
    stet test --thorough --scripts    # runs the tests, some of them in Chromium
    stet release                      # writes site/dist, which works in any folder of a static host

## A first season

The page opens on a made-up college with one round done. These steps make one of your own.

1. Choose **File**, **Start an empty college** and **Replace**.
2. On **Places**, add the branches `CSE` and `ME`, and the reserved category `SC`. Give CSE 1 Open place
   and 1 SC place, and give ME 1 Open place.
3. On **Candidates**, press **Import**, paste this, and press **Add 4 candidates**.

   ```
   Rank,Name,Categories,Choices
   1,Asha,,CSE ME
   2,Bala,,CSE ME
   3,Charu,SC,CSE ME
   4,Dev,,CSE ME
   ```

4. On **Rounds**, press **Run round 1**.
5. Asha leaves, Bala *floats* to try for a better branch, and Charu *freezes* to keep hers. To record
   that, press **Import replies**, paste this, and press **Record 3 replies**.

   ```
   Rank,Name,Reply
   1,Asha,Withdraw
   2,Bala,Float
   3,Charu,Freeze
   ```

6. Press **Run round 2**. Bala moves into Asha's place, and Dev gets the one that Bala left.

| Candidate | After round 1 | After round 2 |
|-|-|-|
| Asha | CSE (Open) | Withdrawn |
| Bala | ME (Open) | CSE (Open) |
| Charu | CSE (SC) | CSE (SC) |
| Dev | No place | ME (Open) |

Each round has a forecast before it's run, and then a seat map, a list, closing ranks, and the chains of
who moved into whose place. Pick anyone to see why they got what they did, or to record their reply. You
can also enter candidates one by one, or have some made up. **File** downloads and opens backups.

## The rules, and which are proved

Each part below says which of its rules are **proved** for every input. The rest are **only tested**. The
proofs don't cover the page around the rules, such as reading what staff type or paste, saving, putting
facts into words, drawing and printing, except where it says so. Nor do they say that a step can't stop
with an internal error. The [limits](#limits) apply to all of it.

### Rounds

A round runs deferred acceptance, in which places are held provisionally until nobody stronger applies.
There's one merit list, and no two candidates share a rank. Everyone tries a branch's Open places first,
and then their own categories in the order in which the college added them. Someone is *competing* if
they're floating, awaited, or waiting for a place.

These are **proved**, in [promises.stet](site/src/rules/promises.stet) and
[round.stet](site/src/rules/round.stet).

- No candidate holds two places, and no category of any branch exceeds its count after conversion.
- Someone who is competing never loses their place or gets a worse choice, and gets only a place that they
  listed and qualify for. Someone who has withdrawn or lapsed gets none.
- Nobody who is competing is denied a branch that they prefer while a place in it, in a category that
  they qualify for, is newly given to a lower rank.
- Someone who is competing is in a reserved place only if the branch's Open places, and those of any
  category that they try first, are full of better ranks and of people who held them already. So someone
  who floats may change category within a branch, even if the place that they leave stays empty.
- No place is left empty or converted while someone who is competing qualifies for it, and prefers its
  branch to what they got.
- A round always comes to an end. It starts from what everyone held, and they then hold what it gave.
  Apart from starting a wait for a reply, it changes nothing else about anyone.

These are **only tested**.

- Where several lists would keep those rules, a round gives the one that the textbook algorithm gives.
  That's tried on random seasons, with every kind of edit between their rounds.
- A round can't be run if nothing has changed since the last, unless it would move someone. A Float from
  someone who was awaited doesn't count as a change.

### Freezing

It's **proved** that someone who has frozen ends every round in the same branch, either in the category
that they held or in Open. They stay in a reserved place only if the branch's Open places are full of
better ranks and of people who held them already. If they move, they stay frozen and owe no new reply.

So the best rank moves first when an Open place is given up, added or converted, and the place that they
leave is given out in the same round. A better rank who is still competing gets the Open place ahead of
them, even one who floats in a reserved place of that branch. The frozen holder then stays in line.

### Converting unfilled places to Open

Staff drag the reserved categories into order on **Places**, and choose before each round how many may
convert, from the top. A new college starts with none. Candidates are placed as if every unfilled place in
those categories were Open, including any that's left during the round. So a holder's move to Open can be
the reason that a place converts.

These are **proved**.

- A branch converts only as many places as its Open holders need, so one that converts any is left with
  no empty Open place. Each branch keeps its total.
- Places convert only in the categories that staff chose. A branch converts none from a later category
  while an earlier one still has an unfilled place there.
- A converted place stays Open in later rounds, even if it's given up or an eligible candidate turns up.
  The rest stay reserved, and may be filled or converted later.

### Replies and lapses

A holder may Float, Freeze or Withdraw, and anyone else may Wait or Withdraw. A reply takes effect in the
next round, and can be changed. So someone who froze may float again, and someone who withdrew may rejoin,
with no claim on the place that they gave up.

With **Release places**, staff choose a round, and those who haven't replied *lapse*. A lapse works as a
withdrawal does, but is never called one. A Float or a Freeze before the next round saves the place. After
it they may Wait again, with no claim on that place.

These are **proved**, in [office.stet](site/src/rules/office.stet) and
[release.stet](site/src/rules/release.stet).

- Someone who enters a round with no place and gets one is *awaited* since that round, whatever they
  replied before. They compete as if floating, and stay awaited since the same round, through any edit or
  upgrade, until they reply or are released.
- A release lapses just those who were awaited since the chosen round or earlier. It leaves someone alone
  if they, or the round that placed them, changed after staff were asked. Nobody lapses in any other way.
- No edit or round makes a holder who has replied awaited or lapsed, or leaves them without a place unless
  they withdraw.
- A freeze, a withdrawal or a lapse stands until staff record another decision for that candidate, or
  remove them. Nobody leaves the list in any other way.

An import of replies, or a reply for selected rows, asks first if it would change any freeze, withdrawal
or lapse. Staff can leave those and record the rest, replace them too, or cancel. These are **proved** of
both, in [bulk_reply.stet](site/src/rules/bulk_reply.stet).

- It leaves out anyone whom another tab has changed or removed since they were read or selected.
- It changes a freeze, a withdrawal or a lapse only if the answer was to replace them, and goes to all
  the rest. It changes only their replies, and nothing about anyone else or the college.
- It's refused if it would freeze someone who has no place.
- The numbers of freezes, withdrawals and lapses to ask about are right. So is the number of replies
  recorded, which includes those who had given that reply already.

It's **only tested** that the question is shown and its answer passed on, that the page says how many were
left out, and that a refusal records nothing for anyone.

### Edits between rounds

Candidates and places can be added or edited between rounds. A holder can reorder their choices, and
"worse" goes by the new order. A corrected rank doesn't cost a holder their place, and a late entrant never
pushes one out, so a closing rank can be lower than one that was refused.

These are **proved**, in [office.stet](site/src/rules/office.stet) and its parts.

- Everyone goes on holding just what the last round gave them, and past rounds don't change. So a holder
  can't be removed, or lose the branch or category that they hold, until a round has freed their place.
- Adding, editing or removing a candidate, or recording a decision, changes no other candidate and
  nothing about the college. It's accepted just when it's valid, and stores the rank, categories,
  choices or decision that it was given.
- An edit or a removal is refused if the candidate's name, rank, categories or choices aren't those that
  staff were shown, as when another tab has changed them.
- The branches, the categories and the conversion order change only when staff add, rename, remove or
  reorder them.
- A count changes only when it's set, or its branch or category is removed. Such a removal takes that
  code off each candidate, and changes nothing else about them.
- Which categories may convert changes only when staff choose how far conversion goes, reorder the
  categories, or remove one.

It's **only tested** that a name is stored, and that adding, renaming or removing a branch or a category
leaves the right list.

### Going back

Undo, Redo, the File menu and taking back a round replace everything, so the rules about edits and replies
don't cover them. These are **proved**.

- Taking back a round restores just what it started from, so someone whose reply came after it is awaited
  again. It's refused unless the last round is the one that staff were shown.
- The page asks before it takes back a round, releases places, replaces everything from the File menu, or
  discards unread text. This proof relies on Stet's experimental model of pages.

These are **only tested**.

- Undo covers the last 50 changes, until the page is reloaded or another tab makes a change. One Undo takes
  back a whole import, reply or release. Undo and Redo can go past a round or a reply without asking.
- The page asks before a link, Back or a reload loses what's being typed, but Cancel and Escape close a
  dialog at once.

### Imports

A sheet is pasted or uploaded, and one wrong row refuses all of it. To collect replies, staff can download
the awaited and fill in Reply. [sheet.stet](site/src/reports/sheet.stet) has the two imports' differences.

These are **proved**.

- Every line becomes a row, unless the import is refused or all of its cells are blank.
- In an import of candidates, every row below the headings adds a candidate or is reported as wrong.
- In an import of replies that's accepted, every such row gives a reply, or has a blank Reply and is
  counted as skipped.
- An import of replies is accepted only if each row that was read has a different candidate's rank, and a
  reply that they may give. It then has just those replies.

These are **only tested**, mostly on random sheets.

- Text is rightly split into lines, cells and columns, and every correct sheet is accepted.
- Candidates need the headings Rank, Categories and Choices, and may have Name. The page names any other
  columns, and leaves them out. It refuses a cell with no heading, any repeated heading, and a row of the
  wrong length. It names the first five wrong lines, and counts the rest.
- Replies need the headings Rank and Reply, and may have Name. Two columns with one of those headings are
  refused, and other columns are ignored. A row may be short or long, and capitals and surrounding spaces
  don't matter. A name has to be the one shown for that rank. Every wrong line is named, and of two rows
  with one rank, that's the later.
- The page says how many rows it skipped, not counting those that are wholly blank. A skipped row isn't
  checked, and doesn't make its rank a repeat.

### Explanations, reports and printing

These are **proved**, in [reasons.stet](site/src/reports/reasons.stet) and
[closing_ranks.stet](site/src/reports/closing_ranks.stet).

- Each of a candidate's choices is rightly marked Allotted, No room or Not tried.
- Someone who competed, or was in line for Open from a frozen place, gets a reason for every place that
  they tried. The counts, ranks and place in line in each reason are true of the round. That line includes
  those who would move up from a reserved place in the same branch.
- The opening and closing ranks are the best and the last that hold a category's places in a branch.

These are **only tested**, on random seasons.

- Each headline, and each sentence of a reason, is true of its round. Whoever is told that they're nth in
  line gets that place or better once n more are added.
- An explanation is headed by today's rank and categories. Just those rounds in which they were different
  say what they were then, on screen and on paper.
- A round's totals are right, and so is what's said of the place at the end of each chain.

These are **only tested**, on examples that were worked out by hand.

- The chains, the forecast, the forms, the downloads, what a reply is said to mean and all that's drawn
  are right.
- A printed list fits portrait A4 without its controls, and the latest gives each reply as a word. It has
  the rows that are on the screen, and says how many of the round's candidates those are.
- Printed closing ranks and places fit too. They have every category, six across, and the rest continue
  below with the branches named again.

### Saving and backups

Whatever is read from a backup or from the browser's storage is **checked each time**. It's refused unless
each round comes out the same when it's run again, everyone holds what the round before gave them, only
held places are frozen, each wait dates from the round that gave a first place, only the awaited have
lapsed, and every code is the college's.

It's **proved** that opening moves nobody, and that the rounds which open keep the rules above about
places, with the two exceptions under [older versions](#older-versions-of-the-page).

These are **only tested**.

- Forged backups are refused, and the office reads back after every edit of a random season, even from a
  backup whose numbers are at their limits.
- If a save fails, the page says so, offers a backup and asks before it's closed. Should another tab save
  meanwhile, the first saves no new change until it's reloaded.
- If what was saved can't be read, the page shows the sample, and **File** downloads the unread text or
  discards it for good. Several texts are offered in turn, each until it's discarded. If there's no room
  for a second copy of the text, nothing more is saved until then.
- Discarding erases just the text that was offered, and then saves what's on screen, unless that would
  overwrite another tab's save. Text that can be read now is kept until it's been opened as a backup.

### Several windows

In a large season a window can be seconds behind the others, and then save over changes that it hasn't
heard of. Each open window that showed such a change warns that it wasn't kept, and names every candidate
whose reply or lapse was lost. The warning stays until it's dismissed, even after a reload.

These are **proved**, in [saves.stet](site/src/saves.stet).

- A save that's made from another counts as built on it, whatever it changes. That's why a change or an
  Undo in a window that was up to date isn't taken for a loss.
- When two windows each change the same save, every new Float, Freeze, Withdraw or lapse of the first that
  the second doesn't have is found to be lost.

A lost Wait, losses of other changes, longer runs of saves, and showing the warning just when it's due are
**only tested**. One test has three windows, whose saves arrive late and in any order.

### Older versions of the page

Saves and backups from every older version still open. That, and all that follows, is **only tested**, on
four real backups and on random seasons. [old_saves.stet](site/src/rules/old_saves.stet) lists them.

- The oldest rounds converted every unfilled place in the chosen categories, and keep those counts. That's
  the first exception to the rules about places.
- The second is that a round from before frozen holders moved leaves them in exactly their place, and
  doesn't count them as in line for Open. If it left an Open place that one of them can take, the next
  round can be run though nothing has changed.
- An old round that's taken back and run again follows today's rules.
- In a save from before anyone was awaited, every holder counts as having replied.
- An old import may have left a line break in a name. The downloads that can be imported write a space.

## Limits

- A backup isn't signed, so one that's been edited into another valid history, as by changing a reply,
  will open.
- A season has to fit in the browser's 5 MB to be saved there. A save is about ten characters longer than
  a backup for each candidate who has replied.
- Every category has its own places, so horizontal reservation, such as PwD within SC, needs a category
  for each combination.
- Categories are always tried in the same order, so a lower rank who has only the first can get nothing
  while the second stays empty.
- One unfilled reserved place can convert several, as their holders move to Open, and place nobody new.
- In either import, a row is one line. A quoted cell that runs past the end of its line, as a ditto mark or
  a note with a line break does, refuses the whole import. The page names the first such line.
- Only an import of replies accepts a stray quote in an unquoted cell, such as `said "yes"`.
- An import of replies goes by today's ranks, and checks names only under the heading Name.
- Printed closing ranks and places have just the page of branches that's on screen.
- A window can't warn of a loss if it has been closed, or is reloaded before it hears of the save that
  caused it. So before closing or reloading one of several windows, wait until the others show its changes.
- Open tabs have to be reloaded when the page is updated. A tab on an older version may be unable to read a
  save that has a lapse, a frozen holder who has moved, or convertible places that stayed reserved, and may
  put it aside as unread. A version from before anyone was awaited counts the awaited as having replied
  when it next saves. Once an updated tab has saved, an older one may be unable to save at all, and then
  says so. A loss isn't noticed if the change was made, or last saved, by a version that didn't warn of them.
- Copies of the page on one host share a season.
- Ticked rows stay ticked when a backup is opened.
- If another tab saves unreadable text, the warning may call the college on screen the sample.

Speed has been measured by hand. With 3,000 candidates, 800 places and six rounds, the page loaded in under
half a second, a click took up to about 0.2 seconds, and the data took 3 MB. With 10,000 candidates, an
import or a reload took one or two seconds, recording a reply for all of them or releasing them all took
about half a second, and there was room to save only three rounds. If all 10,000 held places, a reload took
about eight seconds.

## The code

In site/src, `rules/` has the allotment and its proofs, and `reports/` works out what's said about a round
and reads the imports. `desk.stet` has the open office and Undo, `saving/` keeps it in the browser, and
`saves.stet` tells what one window's save has lost of another's. `views/` draws it all. Read
`rules/old_saves.stet` before you change how places are allotted.

Tests are beside the code that they test. They share the page's steps in `helpers.tests`, and the colleges,
random seasons and forged backups in `rules/fixtures.tests`, `seasons.tests` and `forgery.tests`.

The page uses Stet's look, data tables, sortable lists, undo, uploads, icons, dialogs, toasts, tabs, menus
and tooltips. It leaves out the combobox's MultiSelect, since a few categories are quicker to tick, and
choices have to be put in order.
