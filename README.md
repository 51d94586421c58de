# Engineering Branch Allotment

A page for a college's admissions office. It allots places by rank, preference and reserved category
over several rounds, by deferred acceptance, and explains each candidate's result. It has no server,
and keeps its data in the browser. It's written in Stet, whose pages are experimental, and has been
tried only in Chromium. It's meant for made-up or anonymous candidates.

    stet run --watch                  # serves the page
    stet prove --thorough             # proves the claims
    stet test --thorough --scripts    # runs the tests, some of them in Chromium
    stet release                      # writes site/dist, which works in any folder of a static host

## Using it

It opens on a made-up college with one round done. **File** starts an empty one, and handles backups.

1. **Places:** add branches and reserved categories, fill in the counts, and drag the categories into
   the order in which their unfilled places convert to Open.
2. **Candidates:** enter them, import them from a spreadsheet, or make some up.
3. **Rounds:** choose how far down that order conversion goes, read the forecast, and run a round. Each
   round has a seat map, a list, closing ranks, and the chains of who moved into whose place. Pick
   anyone to see why they got what they did.
4. Record who **freezes** their place and who **withdraws**. Everyone else **floats**: they keep what
   they have while trying for better. Then run the next round.

Undo covers the last 50 changes, until the page is reloaded or another tab makes a change.

## What's proved

These hold for every round, whatever the candidates and places. The first four are written out in
[promises.stet](site/src/rules/promises.stet), and a saved or opened file is checked against them too.

- No candidate holds two places.
- No category of any branch exceeds its count, as that stands after conversion.
- Someone who floats never loses their place or gets a worse choice, and gets only a place that they
  listed and qualify for. Someone who freezes keeps exactly their place, and a withdrawal gets none.
- Nobody still competing is denied a branch that they prefer while a place in it, in a category that
  they qualify for, is newly given to a lower rank.
- No place is left empty, and no reserved place is converted, while someone who is competing for it
  would rather have it.
- Conversion keeps each branch's total, and takes only from the categories that staff chose.
- A round always comes to an end. It starts from what everyone held, and they then hold what it gave.

It's also proved that no edit to candidates or places takes a held place from anyone, that recording a
decision changes no other candidate, and that the opening and closing ranks are worked out as the best
and the last that hold a kind of place. Undo, taking back a round and the File menu are exceptions to
the first of those, since they replace the whole state.

## What's only tested

- That whole seasons, with random edits between rounds, give just what the textbook algorithm gives.
  This covers the order in which categories are tried, and that every place that should convert does.
- The explanations, places in line, totals, chains and forecast.
- Forms, imports, downloads, saving, undo and two tabs at once.
- All that's drawn, which page tests read back and compare with answers worked out by hand.

By hand, with 3,000 candidates, 800 places and six rounds, no click took over 0.2 seconds, and the data
took about half of a browser's 5 MB. If a save fails, the page says so and offers a backup.

## Choices made where the brief is silent

The first three are the ones to check against a real college's rules.

- **Conversion.** Before each round, staff choose how many categories convert, from the top of their
  order, and a new college starts with none. Those convert again and again within the round, until none
  has an unfilled place. So the order decides which are released first from round to round. A converted
  place stays open, even if an eligible candidate turns up later.
- **Categories.** Everyone tries a branch's Open places first, and then their own categories in the
  order in which the college added them. Every category has its own places, so horizontal reservation
  (PwD within SC, say) needs a category for each combination.
- **Replies can be changed.** One takes effect in the next round. Someone who froze may float again,
  and someone who withdrew may rejoin, with no claim on the place that they gave up.
- There's one merit list, and two candidates can't share a rank.
- Someone who floats may be moved to another category in the same branch, such as from SC to Open,
  which frees the reserved place. Someone who froze isn't.
- Candidates and places can be added or edited between rounds, and "worse" goes by a candidate's current
  choices. A late entrant never pushes out a holder, so a closing rank can be lower than one that was
  refused. A holder can't be removed, or lose the branch or category that they hold, until they've
  withdrawn and a round has run.
- Past rounds never change. Taking one back restores everything to just before it was run. A round
  can't be run if nothing has changed since the last.
- An import adds all of its rows or none.

## The code

In site/src, `rules/` has the allotment and its proofs, `reports/` works out what's said about a round,
`desk.stet` holds the state, and `views/` draws it.

It uses Stet's look, data tables, sortable lists, undo, uploads, icons, dialogs, toasts, tabs, menus and
tooltips. It leaves out the combobox's MultiSelect, since a few categories are quicker to tick, and
choices have to be put in order.
