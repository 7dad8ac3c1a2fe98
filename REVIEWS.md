# Reviews

## 2027-01-09, at ebbdba0

Two bugs, both small. No figure in a report was wrong.

### What was tried

All of it was on the built page, in Chromium.

- 450 invented inspections and follow-ups, with jumps, stale choices, overlaps, and distances from 0
  to 300 ft, were opened as files and compared with a new model that counts foot by foot. The
  spreadsheet's priorities and feet, the feet at each priority in the totals and on the cards, and
  the lists in *Since the last inspection* all agreed with it.
- Survey corrections, answers taken back, following up twice, Undo, two tabs, a frozen tab, and a
  killed browser, which lost nothing.
- Odd text, impossible dates, and files that were empty, cut short, doubled or nested, or had a byte
  order mark or a repeated name.
- Double taps on phones and laptops, a phone's width, and printing to PDF from dark mode.
- A 1 ft levee, 26 reaches of the greatest length, 2,000 findings over 100 miles, 300 packed
  together, and 600 with half of them held. No step took over 4 s.

### Bugs

**1. A held finding with no possible place is listed as "at worst" its own priority, though it can
be worse.**

- *Input.* Follow up the sample. Under Levee & rules, start Reach A at 15+00, which leaves Ferry
  Road ramp off the survey, and save. Read #2 in the report's *Since the last inspection*.
- *Right answer.* Nothing that promises a ceiling, since the page doesn't know what's across from
  #2. README.md keeps "at worst" for a finding that nothing would raise, and says that one with no
  possible place is shown as what it is by itself. The notice of held findings and the spreadsheet
  do say "By itself it's Watch".
- *What it did.* It reads "Held, at worst Watch". Clarify #2 as station 17+90, where it has been all
  along, and it and #1 are Urgent. So the list tells the engineer that half of a seepage path can't
  need repair. Starting Reach C at 61+00 does the same to #10: "Held, at worst Routine".

**2. Undo can't bring back a replaced inspection after 200 more changes, though the page said that
it could.**

- *Input.* Add a boil to the sample. Choose File, *New inspection of this levee*, and Replace. Add
  200 findings, and press Undo until it's disabled. Each arrow key on a rule's slider is a change
  too, and 202 presses do the same.
- *Right answer.* The inspection with the boil comes back, or the page says that Undo has a limit.
  The question says "Undo can bring it back until you leave this page", and README.md says "Undo
  lasts until the page is reloaded".
- *What it did.* Undo stops after 200 steps, at the empty inspection. The replaced one is gone.

### For the owner to decide

Each of these follows README.md, and could still hurt someone. The worst is first.

1. **"Confirm, no change" can move a finding.** In a follow-up of the sample, open #1, click the
   map's landside slope near 53+00, as a click that misses a pin would, and confirm. #1 is saved as
   Same, on the other side and nearly 4,000 ft away. It and #2 fall from Urgent to Watch, and the
   repair length from 415 to 325 ft. The words above the button still gave its old place. Should a
   new side or position disable that button, as a new condition or length does?
2. **Taking back a closure also takes back what was seen today.** Change #11 to Boil carrying soil,
   close it by mistake, and take the answer back. It's Soft, damp ground and Not revisited again,
   and 70 ft of Emergency has gone, with no question. Should it go back to Worse?
3. **Nothing on a placed finding says that a held one could raise it.** In the sample, #4 and its
   stretch read Urgent in the report and the spreadsheet, but are Emergency if #5 is in Reach B.
   #5 says "could be Emergency", and doesn't name #4. Should one of them name the other?
4. **A carried finding on ground that has left the survey can't be put away.** In a follow-up, end
   Reach C at 66+00. #11 is held, and can't be closed, deleted or changed to a boil until it's given
   a false place, so every later report is a Draft. Should it be possible to close it?
5. **Last time's repair length doesn't say that it left out held findings.** Follow up the sample,
   and confirm #5 as being in Reach A. The report says 415 ft then and 455 ft now, with nothing New
   or Worse. Should it say that the last report was a Draft?

## 2027-01-09, second review, at d40072d

Five bugs. The first lowers priorities in the report without a word, and the last two are slight.
No code has changed since the review above, so its bugs and questions are still open.

### What was tried

All of it was on the released page, in Chromium, and kept to what the review above left out. Touch
was Chromium's emulation, and not a real phone.

- Scrolling by touch over the map and the sliders, right clicks, Ctrl and the wheel, and where a
  click on the map lands at three widths and four zooms.
- The keyboard: Ctrl+Z in fields and under a question, the form's order, and typing a date key by
  key. Four time zones and languages.
- The table's sorts, search and filters, the choice of place as a station is retyped, and moving or
  removing a landmark that a finding or the form uses.
- Storage that's full, with one tab and with two, and storage that's refused. Coming back by the
  Back button after another tab's change. Files and stored work from two earlier builds, 34b402a
  and 775b013, which opened with all their findings.
- Printing without backgrounds, and a 20-mile levee with a card that's longer than a page.
- About 11,000 random clicks and entries in pairs of tabs. Nothing panicked, and the file saved
  after each of the 24 runs opened again unchanged.

### Bugs

**1. Scrolling Levee & rules with a finger can change a rule, and lower priorities.**

- *Input.* Open the sample on a touch screen 390 px wide, and go to Levee & rules. Scroll down with
  a straight upward swipe that happens to begin on the Seepage path slider, a tenth of the way
  along it.
- *Right answer.* The page scrolls, and nothing is saved. Nobody meant to change a rule.
- *What it did.* The page scrolled, and the distance was saved as 20 ft in place of 100, with no
  message. #1 and #2 fell from Urgent to Watch, the repair length from 415 to 325 ft, and the Urgent
  feet from 215 to 125. The 20 ft outlasts a reload, which ends Undo, and goes on into *New
  inspection of this levee*. In the report, only the small print at the end gives it. The Through
  opening and Same stretch sliders did the same, the first at a tablet's width. A bare slider in
  Chromium also moves under such a swipe.

**2. A crowded map says "Only the worst are labeled", but labels small holes and not a boil.**

- *Input.* On the sample, 390 px wide, add Boil carrying soil, landside, at 50+00. Add Small holes,
  landside, at 30+50 and at 31+00, each "Not sure yet". All three are 5 ft long.
- *Right answer.* The boil, #12, has a pin. It's the only Emergency, and the small holes are Watch
  wherever they turn out to be.
- *What it did.* Four of the five landside pins go to the small holes. The boil has none, and nor do
  the Urgent #2 and #10. #5 has its pin in Reach A, where it's Routine, and none in Reach B, where
  it's Emergency. The report's map, which is printed and can't be zoomed, also left out a boil's pin
  among 73 findings, for seven held small holes. The stretch's tag and card do still show.

**3. "New inspection of this levee" can throw away another tab's correction to the survey.**

- *Input.* Add a finding to the sample, and open a second tab. In the first, choose File, *New
  inspection of this levee*, and leave the question open. In the second, end Reach C at 75+00, and
  save the survey. In the first, choose Replace.
- *Right answer.* Reach C ends at 75+00. Tabs share one inspection, and a new one keeps the levee.
- *What it did.* It ends at 70+00 again in both tabs, with no message. Undo in the first tab brings
  the correction back, but only along with the old inspection.

**4. After Ctrl+Z, a slider can show a distance that isn't the one in use.**

- *Input.* Click the Seepage path slider at 25 ft. Drag it away and back to 25 ft, let go, and press
  Ctrl+Z.
- *Right answer.* It reads "within 100 ft", which is what's now saved.
- *What it did.* It still reads "within 25 ft", so the Undo seems to have failed.

**5. The warning about a bad date is garbled.**

- *Input.* In the sample's report, type 06 15 27 in Date, and click elsewhere.
- *Right answer.* A message that names the field, as in "Date: Enter the year in full."
- *What it did.* It says "DateJun 15, 2026: Enter the year in full."

### For the owner to decide

1. **A closed finding's note never reaches the engineer.** In a follow-up, type "Backfilled, but
   still soft. Recheck." in #4's note, and close it as Repaired. The note is saved, and is in the
   inspector's table, but not in the report or the spreadsheet, and the next follow-up drops the
   finding. Should the Closed list give it?
2. **Moving a landmark gives no warning of what it does.** Move Ferry Road ramp to 69+00, as a slip
   for 19+00. #2 is held, #1 falls to Watch, and the repair length drops to 325 ft, with nothing
   said on that screen. The survey's form says first which findings would be held. Should this one?
3. **A refused date leaves behind one that nobody meant.** Type 06 31 over the sample's date. The
   field shows 06/31/2026 and warns, but the printout and the saved file have June 3. Should the
   date go back to what it was?
4. **A right click on the map moves the open finding,** in the form, as a left click does. That's
   another way into the first question of the review above. Should it be ignored?
