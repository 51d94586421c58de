# Reviews

The owner has dealt with both of these. Each bug is fixed, apart from the first review's fourth, which is
among the limits in README.md. That also says how the page behaves today where a question is asked here.

## 2027-01-08, of 4814bbe

I read the code and drove the built page in Chromium. The allotment held up: 178 rounds of 45 random
seasons, with freezes, withdrawals, lapses and conversion, matched a model that I wrote separately, and
every season read back. I also tried odd names and sheets, double clicks, two tabs, a tab with the release
before this one, damaged and full storage, replacing a season and getting it back, and printing to A4. With
10,000 candidates and 3,600 places, nothing took more than about six seconds.

"The ticket's college" below is the one in TICKET.md's cases, just after round 1, with no replies yet.

### Bugs, worst first

**1. Ditto marks in a column of notes make an import drop rows, with no warning.**

- Input: in the ticket's college, paste this into Import replies, with tabs between the cells.

      Rank  Reply   Notes
      1     Float   by phone
      2     Float   "
      3     Freeze  "
      4     Float
      5     Float

- Right: five replies, or else a refusal that names the line. README.md says that other columns are
  ignored, and that only a row with a blank Reply is skipped.
- Seen: "Read 4 Float, 0 Freeze, 0 Wait, 0 Withdraw", and no line is called wrong. C, who froze, stays
  awaited. I then released round 1 and ran round 2, and C lapsed and lost CSE (ST).
- Importing candidates does the same. With the headings Rank, Name, Categories, Choices and Notes, and
  three rows whose notes are `verified`, `"` and `"`, it offers "Add 2 candidates" and leaves out the
  third. It warns only that the Notes column will be left out.
- The replies are read correctly from a CSV that writes each mark as `""""`. I had no spreadsheet here, and
  pasted the text as reply_csv.stet says that one copies it, with its quotes unescaped.

**2. A second save that can't be read is put where File never offers it, and it goes on using the storage.**

- Input: cut the saved text short, reload, and make any change. Cut it short again, reload, make a change,
  and reload once more. Don't discard anything in between.
- Right: File downloads or discards each text in its turn. README.md says that if what was saved can't be
  read, File "downloads the unread text or discards it for good".
- Seen: File gives only the first text. Once that's discarded it offers nothing, though the second is
  still in the browser, under `office.unread.2`. If the second is 2.4 MB, round 1 of 10,000 candidates
  then can't be saved, though it can in a clean browser, and there's nothing to discard.
- It happens without any damage too. Keep a tab of the release before (69a41a7) open, run the ticket's
  case 1 in a new tab, and press Run round 2 in the old one. Get the season back from File, and run case 2.
  Then record any reply in the old tab. The new tab goes back to round 2, File gives the earlier
  two-round text, and nothing on the page can bring back round 3.

**3. Printed closing ranks lose the tenth category.**

- Input: Open, EWS, OBC, SC and ST, and a PwD category for each, as README.md advises for horizontal
  reservation. Run a round, and print Closing ranks on portrait A4.
- Right: all ten columns, or a word that some are missing.
- Seen: the PDF ends at SC-PwD, and looks complete. ST-PwD isn't on it. The sample's six columns fit.

**4. The page can call the real college the sample.**

- Input: with the ticket's college open, have another tab save text that this one can't read, as a later
  release might.
- Right: a warning that's true of what's on screen. Staff who believe this one may play with real data.
- Seen: "What this browser had saved can't be read, so this is the sample", beside the real college.

### For the owner to decide

These follow README.md, but could hurt someone. I tried each, and left out those that you've settled.

- **Should one unfilled place be able to convert nearly a whole quota, and place nobody?** CE has 1 Open
  and 5 SC places. Rank 1 holds Open, ranks 2 to 5 hold SC, and all freeze. Let SC convert, and run a
  round. Each move to Open leaves another SC place to convert, so CE ends with 5 Open and 1 SC for good,
  with the same five people and still one vacancy. The forecast does say "4 converted". When two of them
  later withdrew, their places went to ranks 6 and 7, who have no category, and two SC candidates got
  nothing. You accepted that a floater's move may leave a reserved place empty, but maybe not this.
- **The question at the top of README.md is still open.** CSE has 1 Open and 1 SC place. Rank 1 withdraws
  from Open, rank 3 has frozen SC, and ranks 2 and 4 (SC) wait. Rank 2 gets Open, rank 3 stays, and rank 4
  gets nothing. SPEC.md requires that, but TICKET.md read alone would move rank 3 and place rank 4.
- **Should a reply in the wrong column refuse the import?** Under the headings of the awaited download,
  `2,B,Freeze` and `3,C,CSE,ST,1,,Freeze` are skipped as blank, so those two stay awaited and can lapse.
  The page says how many replies it read, but not how many rows it skipped.
- **Should an import of replies name the columns that it ignores,** as one of candidates does? Under
  `Rank,Candidate,Reply`, which are the list's own headings, `1,B,Withdraw` withdraws A, unchecked.
- **Should a tab say when an older one has replaced its season?** In the last example of bug 2, the first
  press in the old tab swapped round 2 for one under the old rule, with different places for three of the six
  candidates. The new tab showed it with no warning.
- **Should a printed list have every row?** It has one page of the table, which is at most 100 rows, and
  says so only in a line at its end.

## 2027-01-08, a second look, of 03898f0

The code is as it was above, so those bugs and questions still stand. I drove the built page in Chromium,
where that review hadn't looked, and found two more bugs.

These held up: a killed browser, blocked storage, Back to a page that another tab had changed, files in
other encodings, other separators and repeated headings, ticked rows under a search or a filter, reordering
choices by keyboard, 30 branches, and printing the seat map, the candidates, the places and a two-page
explanation. No step took more than about five seconds with 10,000 candidates, 3,000 late entrants or 990
conversions in a round. With 10,000 who each list 12 branches, round 2 was too large to save, and the page
said so. I didn't check the allotment against a model again.

### Bugs, worst first

**1. In a large season, a reply in one window erases replies just recorded in another, with no warning.**

- Input: 10,000 candidates with five choices each, 3,590 places in ten branches, and two rounds, which
  saves as 4.4 MB. Open List and replies in two windows. In the first, press Freeze for ranks 6, 5, 4, 3
  and 2, who are all awaited, a second apart. A second later, press Freeze for rank 1 in the other.
- Right: six freezes, or else a word that some weren't kept. README.md says that a freeze stands until
  staff record another decision, and the owner has ruled that nobody who has replied loses a place by
  silence.
- Seen: the first window counted "5 frozen", and then fell to 4. Ranks 2 and 3 were awaited again, also
  after a reload, and neither window warned. I released round 1 and ran round 3, and both lapsed and lost
  their places. That happened in three tries of four, and in the other only rank 2's freeze was lost.
- It depends on timing. With 3,000 candidates and six rounds, clicks half a second apart lost nothing. But
  with Chromium's processor slowed four times, as on an older computer, that season lost freezes in all
  three tries, once with two seconds between the windows.

**2. After a rank is corrected, an explanation shows the candidate losing places to lower ranks.**

- Input: in the ticket's college, correct A's rank to 60, and then F's from 6 to 1. Open F from round 1's
  list, and print the explanation.
- Right: it says that F had rank 6 in round 1, as that round's list does. Explanations are read out to
  candidates, and without that fact this one reports just what SPEC.md forbids.
- Seen: it's headed "Rank 1", and says "none of their choices had room at their rank". For CSE (SC), "The
  only place went to rank 2. This candidate was 2nd in line", and ME's places went to ranks 4 and 5.
  Nothing on the screen or the paper gives rank 6, or says that the rank has changed.
- A category that's added later does the same. Tick ST for F, and the heading shows ST above a round 1
  that never mentions CSE (ST), which went to rank 3.

### For the owner to decide

I tried each of these.

- **Should an import of replies warn when a rank has changed hands since the latest list?** After the
  corrections in bug 2, that list still shows A at rank 1. Under the headings Rank and Reply, `1,Withdraw`
  withdraws F, and the page says only "Read 0 Float, 0 Freeze, 0 Wait, 1 Withdraw". With a Name column
  it's refused.
- **Should copies in two folders of one host share a season?** README.md says that the page works in any
  folder. Served at /ug/ and /pg/, the second opened on the first's college. Start an empty college there
  asked its usual question, and then emptied /ug/ too, whose Undo couldn't bring it back.
- **Should opening a backup clear the ticked rows?** Tick C in the ticket's list, and open a backup of the
  sample. Sneha B is now ticked, with "Withdraw 1" on offer, though nobody chose that candidate.
