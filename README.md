# Engineering Branch Allotment

A page for a college's admissions office. It allots places by rank, preference and reserved category
over several rounds, by deferred acceptance, and explains each candidate's result. It has no server,
and keeps its data in the browser. It's written in Stet, whose pages are experimental, and has been
tried only in Chromium. It's meant for made-up or anonymous candidates.

    stet run --watch                  # serves the page
    stet prove --thorough             # proves the claims
    stet test --thorough --scripts    # runs the tests, some of them in Chromium
    stet release                      # writes site/dist, which works in any folder of a static host

## Using it

It opens on a made-up college with one round done. **File** starts an empty one, and handles backups.

1. **Places:** add branches and reserved categories, fill in the counts, and drag the categories into
   the order in which their unfilled places convert to Open.
2. **Candidates:** enter them, import them from a spreadsheet, or make some up.
3. **Rounds:** choose how far down that order conversion goes, read the forecast, and run a round. Each
   round has a seat map, a list, closing ranks, and the chains of who moved into whose place. Pick
   anyone to see why they got what they did.
4. Record who **freezes** their branch, who **withdraws**, and who **floats**, keeping what they have while
   trying for better. Release the places of those who haven't answered. Then run the next round.

**Freezing.** Someone who freezes ends every round in the same branch, either in the category that they
held or in Open. If they hold a reserved place, they move into an Open place in that branch when a round
has one to give, whether it was given up, added or converted. The best rank moves first, and the place
that they leave is given out in the same round. They stay frozen, and owe no new reply. Opening an earlier
save or backup changes nobody's place, but a round that's taken back and run again follows this rule.

A better rank who is still competing gets an Open place ahead of a frozen holder, even one who floats in a
reserved place of the same branch. The frozen holder then keeps their own place, and stays in line.

**Awaited.** Someone who enters a round with no place and gets one is awaited since that round, until staff
record Float, Freeze or Withdraw for them. No earlier reply counts. Meanwhile they compete as if floating,
and later rounds, upgrades and edits leave them awaited since the same round. Someone who has replied owes
no new reply after an upgrade or a change of category. In a save or a backup from an earlier release,
everyone who holds a place counts as having replied.

**Releasing places.** Staff choose a round, and are asked before everyone awaited since then or earlier
**lapses**. Anyone whom another tab changes or newly places meanwhile is left alone. Nobody lapses in any
other way. A lapse works as a withdrawal does, from the next round, but is never called one. A Float or a
Freeze before that round saves the place. After it they may Wait again, with no claim on that place.

**Replies from a spreadsheet.** Staff can download the awaited, fill in Reply, and paste or upload it. Rank
and Reply are required, Name is optional, and other columns are ignored. A row with a blank Reply is
skipped, and the page says how many are. A holder may Float, Freeze or Withdraw, and anyone else may Wait
or Withdraw. Capitals and surrounding spaces don't matter. Any other reply, an unknown or repeated rank, or
a name that isn't the one shown for that rank refuses the whole import, and every wrong line is named. An
import changes only the replies of those whom it names.

An import or a reply for selected rows asks first if it would change any freeze, withdrawal or lapse, and
says how many of each. Staff can leave those and record the rest, replace them too, or cancel. One Undo
takes back a whole import, reply or release.

An explanation is headed by today's rank and categories. Any round in which they were different says what
they were then, on screen and on paper.

A printed list fits portrait A4, without its controls, and the latest gives each reply as a word. It has
the rows that are on the screen, and says how many of the round's candidates those are. Printed closing
ranks and places have every category, six across, and the rest continue below with the branches named again.

Undo covers the last 50 changes, until the page is reloaded or another tab makes a change.

**Several windows.** In a large season a window can be seconds behind the others, and then save over
changes that it hasn't heard of. Each open window that showed such a change warns that it wasn't kept, and
names every candidate whose reply or lapse was lost, so that staff can record it again. The warning stays
until it's dismissed, even after a reload. A change or an Undo in a window that was up to date brings none.

The page asks before a link, Back or a reload loses what's being typed, but Cancel and Escape close a
dialog at once. If a save fails, it says so, offers a backup and asks before it's closed. Should another
tab save meanwhile, the first saves no new change until it's reloaded. If what was saved can't be read,
the page shows the sample, and **File** downloads the unread text or discards it for good. If there are
several, it offers the next once one is discarded. If there's no room for a second copy of the text,
nothing more is saved until it's discarded.

## What's proved

The proofs cover the rules, and not the page around them. Reading what staff type or paste, saving, putting
facts into words, and drawing or printing them are only tested, except as said below, and have the
[limits](#limits) at the end. Nor do the proofs say that a step can't stop with an internal error.

**Every round**, whatever the candidates and places. See [promises.stet](site/src/rules/promises.stet)
and [round.stet](site/src/rules/round.stet). To be *competing* is to be floating, awaited, or waiting for
a place.

- No candidate holds two places.
- No category of any branch exceeds its count, as that stands after conversion.
- Someone who is competing never loses their place or gets a worse choice, and gets only a place that they
  listed and qualify for. Someone who has withdrawn or lapsed gets none.
- Someone who has frozen ends in the same branch, either in the category that they held or in Open. They
  stay in a reserved place only if the branch's Open places are full of better ranks and of people who
  held them already.
- Nobody who is competing is denied a branch that they prefer while a place in it, in a category that
  they qualify for, is newly given to a lower rank.
- Someone who is competing is in a reserved place only if the branch's Open places, and those of any
  category that they try first, are full of better ranks and of people who held them already.
- No place is left empty or converted while someone who is competing qualifies for it, and prefers its
  branch to what they got. A reserved place can still convert when its own holder moves to Open.
- A branch converts only as many places as its Open holders need, so one that converts any is left with
  no empty Open place. Each branch keeps its total.
- Places convert only in the categories that staff chose, and in their order. A branch converts none from
  a later category while an earlier one still has an unfilled place there.
- A round always comes to an end. It starts from what everyone held, and they then hold what it gave.
  Those who had no place and got one are awaited since that round. It changes nothing else about anyone.

**Every edit between rounds.** See [office.stet](site/src/rules/office.stet) and its parts.

- Everyone goes on holding just what the last round gave them, and past rounds don't change.
- A freeze, a withdrawal or a lapse stands until staff record another decision for that candidate, or
  remove them. Nobody leaves the list in any other way.
- Whoever is awaited stays so, since the same round, until they reply or are released.
- Nobody lapses unless they're released while they're awaited. No edit or round makes a holder who has
  replied awaited or lapsed, or leaves them without a place unless they withdraw.
- A release lapses just those who were awaited since the chosen round or earlier. It leaves someone alone
  if they, or the round that placed them, changed after staff were asked.
- Adding, editing or removing a candidate, or recording a decision, changes no other candidate and
  nothing about the college. It's accepted just when it's valid, and stores the rank, categories,
  choices or decision that it was given. Storing the name is only tested.
- An edit or a removal is refused if the candidate's name, rank, categories or choices aren't those that
  staff were shown, as when another tab has changed them. So is taking back any round but the one shown.
- The branches, the categories and the conversion order change only when staff add, rename, remove or
  reorder them. That adding, renaming or removing one leaves the right list is only tested.
- A count changes only when it's set, or its branch or category is removed. Such a removal takes that
  code off each candidate, and changes nothing else about them.
- Which categories may convert changes only when staff choose how far conversion goes, reorder the
  categories, or remove one.

**Going back.** Undo, Redo, the File menu and taking back a round replace everything, so the rules about
edits don't cover them. Undo and Redo can go past a round or a reply without asking.

- Taking back a round restores just what it started from.
- The page asks before it takes back a round, releases places, replaces everything from the File menu, or
  discards unread text. This proof relies on Stet's experimental model of pages.

**An import of replies, or a reply for selected rows.** See
[bulk_reply.stet](site/src/rules/bulk_reply.stet) and [reply_csv.stet](site/src/reports/reply_csv.stet).

- It changes a freeze, a withdrawal or a lapse only if the answer was to replace them, and that candidate
  is still just as they were when staff were asked.
- It goes to everyone else who was read from the sheet or selected, unless they've changed since. It
  changes only their replies, and nothing about anyone else or the college.
- It's refused if it would freeze someone who has no place. That nothing is then recorded is only tested.
- The numbers of freezes, withdrawals and lapses to ask about, and of replies recorded, are right. Showing
  the question and passing on its answer are only tested.
- An import is accepted only if each row that was read has a different candidate's rank, and a reply that
  they may give. It then has just those replies. Comparing names, naming the wrong lines and accepting
  every correct sheet are only tested.

**The rows of a sheet.** See [sheet.stet](site/src/reports/sheet.stet) and the two imports beside it.

- Every line becomes a row, unless all of its cells are blank or the import is refused. Splitting the text
  into lines and cells, and finding each cell's column, are only tested.
- In an import of replies that's accepted, every row below the headings gives a reply or is counted as
  skipped. In one of candidates, every such row adds a candidate or is reported as wrong.

**Two windows.** See [saves.stet](site/src/saves.stet).

- A save that's made from another counts as built on it, whatever it changes.
- When two windows each change the same save, every new Float, Freeze, Withdraw or lapse of the first that
  the second doesn't have is found to be lost. A lost Wait, longer runs of saves, losses of other changes,
  and showing the warning just when it's due are only tested.

**Explanations and closing ranks.** See [reasons.stet](site/src/reports/reasons.stet) and
[closing_ranks.stet](site/src/reports/closing_ranks.stet).

- Each of a candidate's choices is rightly marked Allotted, No room or Not tried.
- Someone who competed, or was in line for Open from a frozen place, gets a reason for every place that
  they tried. The counts, ranks and place in line in each reason are true of the round.
- The opening and closing ranks are the best and the last that hold a category's places in a branch.

## What's checked as the page runs

Whatever is read from a backup or from the browser's storage is refused unless each round comes out the
same when it's run again, everyone holds what the round before gave them, only held places are frozen,
each wait dates from the round that gave a first place, only the awaited have lapsed, and every code is
the college's.

It's proved that opening moves nobody, and that the rounds which open keep the rules above about places,
with two exceptions for what earlier releases did:

- A round may have converted every unfilled place in the chosen categories.
- An earlier release's round leaves everyone who froze in exactly their place, even if Open had room.

That earlier saves do open is only tested. A backup isn't signed, so one that's been edited into another
valid history, as by changing a reply, will open.

## What's only tested

On random sheets and saves, and random seasons with every kind of edit between rounds:

- That each round gives just what the textbook algorithm gives, where several lists would keep the rules.
- That the office reads back after every edit, even from a backup whose numbers are at their limits.
- That a season whose last round converted every unfilled place, or moved nobody who had frozen, opens
  unchanged, and can be carried on.
- That just after a round, another can be run only if it would move someone.
- That each headline, and each sentence of a reason, is true of its round, and that whoever is told that
  they're nth in line gets that place or better once n more are added.
- That an explanation gives a round's rank and categories just when they differ from its heading's.
- That a sheet of replies is refused for just its wrong lines, and is otherwise recorded as it's written.
- That either import reads every row, or names the first line on which a quoted cell is left open.
- That three windows, whose saves arrive late and in any order, each warn of just what they've lost.
- That each unread text is offered until it's discarded, and is then gone from the browser.
- A round's totals, and what's said of the place at the end of each chain.

On examples:

- That forged backups are refused, and that four from earlier releases still open.
- The chains, the forecast, and what a reply is said to mean.
- That discarding unread text erases nothing else, and that saving then works.
- Forms, imports, downloads, saving, undo and two tabs at once.
- That the list, the closing ranks and the places fit portrait A4.
- All that's drawn, which page tests read back and compare with answers worked out by hand.

By hand, with 3,000 candidates, 800 places and six rounds, the page loaded in under half a second, a click
took up to about 0.2 seconds, and the data took 3 of a browser's 5 MB. With 10,000 candidates, an import
or a reload took one or two seconds, recording a reply for all of them or releasing them all took about
half a second, and there was room to save only three rounds of them. If all 10,000 held places, a reload
took about eight seconds.

## Choices made where the brief is silent

- **Conversion.** Before each round, staff choose how many categories may convert, from the top of their
  order, and a new college starts with none. Candidates are placed as if every unfilled place in those
  were Open, including any that's left during the round. Each branch then converts only as many as its
  Open holders need, in staff's order. The rest stay reserved, and may be filled or converted in a later
  round. A converted place stays Open, even if it's given up or an eligible candidate turns up later.
- **Rounds from earlier releases** converted every unfilled place in the chosen categories, and keep
  those counts. One that's taken back and run again converts only what's needed. Those that moved nobody
  who had frozen don't count them as in line for Open either. If the last of them left an Open place
  that a frozen holder can take, the next round can be run though nothing has changed.
- **Categories.** Everyone tries a branch's Open places first, and then their own categories in the
  order in which the college added them. So a lower rank who has only the first can get nothing while
  the second stays empty. Every category has its own places, so horizontal reservation (PwD within SC,
  say) needs a category for each combination.
- **Replies can be changed.** One takes effect in the next round. Someone who froze may float again,
  and someone who withdrew may rejoin, with no claim on the place that they gave up.
- **A reply for selected rows** counts as recorded for those who had given it already. It leaves out
  anyone whom another tab changes or removes while its question is open, and says so. A freeze is refused
  for all of them if it would go to someone who has no place. An import counts and leaves out likewise.
- **In an import of replies,** a row with a blank Reply isn't checked, and doesn't make its rank a repeat.
  Of two rows with one rank, the later is called wrong. Two columns headed Rank, Name or Reply are refused.
- **In either import,** a row whose cells are all blank is empty, and isn't counted as skipped. If an earlier
  import left a line break in a name, the downloads that can be imported write it as a space.
- There's one merit list, and two candidates can't share a rank.
- Someone who floats may be moved to another category in the same branch, such as from SC to Open, even
  if the reserved place then stays empty. So they count as in line for it. Someone who froze is moved
  likewise, but only to Open. Either move can be the reason that a place converts.
- Candidates and places can be added or edited between rounds. A holder can reorder their choices, and
  "worse" goes by the new order. A corrected rank doesn't cost a holder their place, and a late entrant
  never pushes one out, so a closing rank can be lower than one that was refused. A holder can't be
  removed, or lose the branch or category that they hold, until they've withdrawn and a round has run.
- Past rounds never change. Taking one back restores everything to just before it was run, so someone
  whose reply came after it is awaited again. A round can't be run if nothing has changed since the last,
  and a Float from someone who was awaited doesn't count, since they already competed as if floating.
- An import of candidates adds all of its rows or none. It refuses a cell that has no heading, and names
  any columns that it leaves out.
- **Discarding unread text** erases just the text that File offered, and then saves what's on screen,
  unless that would overwrite what another tab has saved. A tab that still has an earlier release open
  can't read a round that left convertible places reserved, and may put that save aside. Text that can be
  read now isn't discarded until it's been opened as a backup.
- **Reload open tabs when the page is updated.** An earlier one can't read a save that has a lapse. It
  reads one that has none, but when it next saves, everyone who was awaited counts as having replied.
  Nor can an earlier one read a save in which a frozen holder has moved, and it may put that save aside.
  Once an updated tab has saved, an earlier one may be unable to save at all, and then says so.

## Limits

- Backups aren't signed, and a season has to fit in the browser's 5 MB to be saved there. A save is
  about ten characters longer than a backup for each candidate who has replied.
- In either import, a row is one line. A quoted cell that runs past the end of its line, as a ditto mark or
  a note with a line break does, refuses the whole import. The page names the first such line.
- Only an import of replies accepts a stray quote in an unquoted cell, such as `said "yes"`.
- Printed closing ranks and places have just the page of branches that's on screen.
- A window can't warn of a loss if it has been closed, or is reloaded before it hears of the save that
  caused it. So before closing or reloading one of several windows, wait until the others show its changes.
  Nor is a loss noticed if the change was made, or last saved, by an earlier release.
- One unfilled reserved place can convert several, as their holders move to Open, and place nobody new.
- An import of replies goes by today's ranks, and checks names only under the heading Name.
- Copies of the page on one host share a season.
- Ticked rows stay ticked when a backup is opened.
- If another tab saves unreadable text, the warning may call the college on screen the sample.

## The code

In site/src, `rules/` has the allotment and its proofs, `reports/` works out what's said about a round,
`desk.stet` holds the state, `saves.stet` tells what one window's save has lost of another's, and `views/`
draws it all. Saved rounds are run again when they're read, so a change to how places are allotted has to
keep the old way for the rounds that used it, as `FreezeRule` does.

It uses Stet's look, data tables, sortable lists, undo, uploads, icons, dialogs, toasts, tabs, menus and
tooltips. It leaves out the combobox's MultiSelect, since a few categories are quicker to tick, and
choices have to be put in order.
