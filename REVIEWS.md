# Reviews

## 2027-01-09, at ebbdba0

Two bugs, both small. No figure in a report was wrong.

### What was tried

All of it was on the built page, in Chromium.

- 450 invented inspections and follow-ups, with jumps, stale choices, overlaps, and distances from 0
  to 300 ft, were opened as files and compared with a new model that counts foot by foot. The
  spreadsheet's priorities and feet, the feet at each priority in the totals and on the cards, and
  the lists in *Since the last inspection* all agreed with it.
- Survey corrections, answers taken back, following up twice, Undo, two tabs, a frozen tab, and a
  killed browser, which lost nothing.
- Odd text, impossible dates, and files that were empty, cut short, doubled or nested, or had a byte
  order mark or a repeated name.
- Double taps on phones and laptops, a phone's width, and printing to PDF from dark mode.
- A 1 ft levee, 26 reaches of the greatest length, 2,000 findings over 100 miles, 300 packed
  together, and 600 with half of them held. No step took over 4 s.

### Bugs

**1. A held finding with no possible place is listed as "at worst" its own priority, though it can
be worse.**

- *Input.* Follow up the sample. Under Levee & rules, start Reach A at 15+00, which leaves Ferry
  Road ramp off the survey, and save. Read #2 in the report's *Since the last inspection*.
- *Right answer.* Nothing that promises a ceiling, since the page doesn't know what's across from
  #2. README.md keeps "at worst" for a finding that nothing would raise, and says that one with no
  possible place is shown as what it is by itself. The notice of held findings and the spreadsheet
  do say "By itself it's Watch".
- *What it did.* It reads "Held, at worst Watch". Clarify #2 as station 17+90, where it has been all
  along, and it and #1 are Urgent. So the list tells the engineer that half of a seepage path can't
  need repair. Starting Reach C at 61+00 does the same to #10: "Held, at worst Routine".

**2. Undo can't bring back a replaced inspection after 200 more changes, though the page said that
it could.**

- *Input.* Add a boil to the sample. Choose File, *New inspection of this levee*, and Replace. Add
  200 findings, and press Undo until it's disabled. Each arrow key on a rule's slider is a change
  too, and 202 presses do the same.
- *Right answer.* The inspection with the boil comes back, or the page says that Undo has a limit.
  The question says "Undo can bring it back until you leave this page", and README.md says "Undo
  lasts until the page is reloaded".
- *What it did.* Undo stops after 200 steps, at the empty inspection. The replaced one is gone.

### For the owner to decide

Each of these follows README.md, and could still hurt someone. The worst is first.

1. **"Confirm, no change" can move a finding.** In a follow-up of the sample, open #1, click the
   map's landside slope near 53+00, as a click that misses a pin would, and confirm. #1 is saved as
   Same, on the other side and nearly 4,000 ft away. It and #2 fall from Urgent to Watch, and the
   repair length from 415 to 325 ft. The words above the button still gave its old place. Should a
   new side or position disable that button, as a new condition or length does?
2. **Taking back a closure also takes back what was seen today.** Change #11 to Boil carrying soil,
   close it by mistake, and take the answer back. It's Soft, damp ground and Not revisited again,
   and 70 ft of Emergency has gone, with no question. Should it go back to Worse?
3. **Nothing on a placed finding says that a held one could raise it.** In the sample, #4 and its
   stretch read Urgent in the report and the spreadsheet, but are Emergency if #5 is in Reach B.
   #5 says "could be Emergency", and doesn't name #4. Should one of them name the other?
4. **A carried finding on ground that has left the survey can't be put away.** In a follow-up, end
   Reach C at 66+00. #11 is held, and can't be closed, deleted or changed to a boil until it's given
   a false place, so every later report is a Draft. Should it be possible to close it?
5. **Last time's repair length doesn't say that it left out held findings.** Follow up the sample,
   and confirm #5 as being in Reach A. The report says 415 ft then and 455 ft now, with nothing New
   or Worse. Should it say that the last report was a Draft?
