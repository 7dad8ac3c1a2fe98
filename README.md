# Levee Inspection Report

This page is for the inspector who walks a levee after high water. The inspector records each
burrow, crack, slide and patch of wet ground as a *finding*. The page places the findings along the
levee, notices where small problems face each other across it, and writes a report that tells the
district's engineer what to repair first. It has no server, and keeps its work in the browser.

**Its priorities come from sample rules, which are no agency's standard,** and the levee that it
opens with is invented.

## Running it

The page is written in Stet. Run these commands in this folder:

    stet run --watch                  # serves the page at http://127.0.0.1:8080
    stet release                      # writes the site to site/dist
    stet prove --thorough             # proves the claims
    stet test --thorough --scripts    # runs the tests, which need Chromium

It has three screens. **Inspect** has the form, a map and a table of the findings. **Report** is
what the engineer gets. **Levee & rules** has the survey, the landmarks and the rules' distances.
The **File** menu starts another inspection, and saves or opens one.

## From a finding to the report

A few words come first.

- A *station* is the number on a survey stake, in hundreds of feet, so 66+00 stands for 6,600 ft.
  The numbers can jump, and each part of the levee between jumps is a *reach*, named by a letter.
- A finding's *priority* is Watch, Routine, Urgent or Emergency, from mildest to worst.
- Findings that *line up*, by being close together on opposite slopes, may be the two ends of one
  leak. The page *raises* both to a higher priority.
- A *stretch* is a run of findings that one crew would repair together.
- A finding is *held* while the page can't tell where it is.

The page opens on a sample, which *Load the sample* in the File menu brings back. It has 11
findings, and one of them is held. The rest make 6 stretches, with 415 ft to repair and 165 ft to
watch.

1. **Record a finding.** The form starts on Burrow, Small holes and Riverside. Type 66+00 for the
   station and 10 for the length. The form says "Urgent raised from Watch", because the holes are
   70 ft from #11, which is damp ground on the landside. Press *Add finding*. It becomes #12, and
   there are now 495 ft to repair and 95 ft to watch: its own 10 ft, and the 70 ft of #11, have
   joined the repairs.
2. **Clarify the held finding.** #5 is seepage at station 33+10, and both Reach A and Reach B have
   that number. The notice under the map says that it could be an Emergency. Press *Clarify #5*,
   choose Reach B, and press *Save changes*. There it lines up with #4, a collapsed den, and both
   become Emergency. Its 40 ft bring the repair length to 535 ft.
3. **Read the report.** Open *Report*. It has 6 stretches, worst first, and the first is Stretch 3,
   from 32+60 (B) to 33+50 (B), with 60 ft to repair. The totals give 60 ft Emergency, 275 ft Urgent
   and 200 ft Routine. Fill in the inspector, the date and the high water, and then press *Print* or
   *Download for a spreadsheet*.
4. **Come back after the repairs.** Choose *Follow up this inspection* in the File menu, and press
   *Replace*. On *Inspect*, open #1 and close it as Repaired. #2 no longer lines up with anything,
   and falls back to Watch. The report says that the repair length was 535 ft then, and is 445 ft
   now.

## The rules

### Where a finding is

A finding has a side, a length and a position. The position is a station, a distance from a
landmark, or a click on the map. The page converts it to one scale, which is whole feet from the
upstream end, and the finding runs downstream from there. Positions are kept as they were given, so
correcting the survey or a landmark moves the findings with it. A landmark can't be removed while
any finding, even a closed one, is measured from it.

A station that occurs in two places has to be clarified, and the page never guesses. It asks again
if the survey moves the places that were chosen between. Wherever a number is used twice, its label
has the reach's letter. A closed finding's has that letter for as long as the choice fits the
survey. The form refuses a finding that runs past the end of the levee.

### Priorities

Each condition has a priority of its own.

| Kind | Watch | Routine | Urgent | Emergency |
|-|-|-|-|-|
| Burrow | Small holes | Large or active den | Collapsed den | |
| Crack | Hairline crack | Open crack | Crack toward the crown | |
| Slide | | Shallow slough | Deep slide | Slide into the crown |
| Wet ground | Soft, damp ground | Clear seepage | | Boil carrying soil |

Two findings on opposite sides line up if one of these rules covers them, and the clear ground
between them is within its distance. Both then go one step above the worse of their own priorities,
and at least to the rule's level. So a raise never passes on down a chain. The form shows what a
finding would line up with before it's saved.

| Rule | What it covers | Distance | Level |
|-|-|-|-|
| Seepage path | A riverside burrow or crack, and landside wet ground | 100 ft | Urgent |
| Through opening | A burrow or crack on each side | 50 ft | Urgent |
| Thinned section | A slide, and anything on the other side | 75 ft | Urgent |
| Both faces | Any two findings on opposite sides | 25 ft | Routine |

The distances can be changed with the sliders under *Levee & rules*, and no scroll changes one. A
finger sets a slider by a tap, or by a drag that begins sideways. A tap that stops the page from
coasting is part of the scroll.

### Stretches and lengths

Findings share a stretch if they line up, or if they're within 50 ft of each other, which can be
changed too. A stretch has the priority of its worst finding, after any raise.

Each damaged foot counts once, even if it's damaged on both slopes. It counts at the priority of the
worst finding that lies on it, after any raise, and not at its stretch's. So a 5 ft boil inside
200 ft of Routine damage makes 5 ft Emergency and 195 ft Routine.

The feet at Emergency, Urgent and Routine are *to repair*, and add up to the *repair length*. The
feet at Watch are *to watch*, and are given beside it. Sound ground inside a stretch is neither. The
*overlap* is what the findings' own lengths come to, less the feet to repair and to watch.

The totals and the spreadsheet's last three columns give the feet at Emergency, Urgent and Routine
in that order, even a 0. A stretch's card in the report gives them only if it has feet at more than
one, and leaves out a 0.

### Held findings

A finding is held if the inspector answers "Not sure yet" about its station, or if a change to the
survey or a landmark leaves it without a place. It's then in no stretch or length, and the report is
stamped Draft. It raises no other finding, but the form says when one may line up with it.

The notice of held findings, the table and the spreadsheet list it with its position as it was
given, and at its *worst case*. That's the highest priority that it would have at any place where
its station, or its landmark's, could have it start. Other held findings count toward that, and so
does a place where it would run past the end. If it has no possible place, it's listed at its own
priority, and may turn out worse.

"Not sure yet" is taken only if the finding fits in at least one of its places. An inspection that
already has one that doesn't fit still opens, with it held. It can be confirmed in a follow-up, but
the form saves no change to it until it fits.

### The map

A held finding is drawn in each of its possible places. When the map is crowded, on *Inspect* or in
the report, each side's pins go to the worst findings in sight. A held finding counts at its worst
case, and comes after a placed one of that priority.

### Following up

*Follow up this inspection* starts the next one, and *carries* every finding that isn't closed, with
its number and all that was recorded. Each remembers last time's condition and length, and the date
of the inspection where it was last seen, if that had one. Only a follow-up shows these statuses.

| Status | What it means |
|-|-|
| New | It was recorded in this inspection. It can be deleted, and can't be closed. |
| Not revisited | It was carried, and has no answer yet. It counts in full, and doesn't make the report a Draft. |
| Same | It was revisited, and has last time's condition and length. |
| Better | It was revisited, its own priority or its length has fallen, and neither has risen. |
| Worse | It was revisited, and has changed in any other way. Raises play no part in Better or Worse. |
| Closed | It was Repaired, or is No longer found. It's in no stretch, pair, length or worst case, and isn't on the map. |

The inspector *answers* a carried finding by confirming it, by changing its condition or length, or
by closing it. A new position, side or note is no answer.

- A carried finding can't be deleted, so it stays in a stretch or held until it's closed. A held one
  can be confirmed, but not closed. A closed one stays closed if the survey changes, and can't be
  edited until its answer is taken back.
- An answer button also saves what's been typed in the form, such as a note, in the same step of
  Undo.
- No answer moves a finding. While the form has a new side or position, the answer buttons are
  disabled, the form says why, and only *Save changes* moves it. A position is new if it's given
  differently, even for the same foot, or is only half typed. So is another reach, or "Not sure
  yet", for a finding that has a place. Choosing which place a held finding's station means is no
  move.
- Taking back a closure keeps the condition and length that the finding was closed with. It's then
  Not revisited if both are last time's, and otherwise Better or Worse. Taking back any other answer
  restores last time's condition and length. Neither saves a condition or length that was only
  typed.

*Next downstream* opens the Not revisited findings in turn, from the carried finding that was last
opened, and then goes round to any that were passed over. A held one comes at the first place where
it could be, or last if it has none. An answer doesn't open the next finding by itself, so a double
tap can't confirm one that nobody has looked at.

While a finding is being added, the form names each Not revisited one of the same kind and side that
shares a foot with it. If either is held, any place where it could be counts.

A follow-up's stretches, priorities and lengths are those of an ordinary inspection with the same
findings, less the closed ones. Its spreadsheet ends with a row for each closed finding, and its
report adds *Since the last inspection*. That gives the last inspection's date, its repair length as
one figure as it stood when the follow-up began, today's repair length, and the count of each
status. It lists the Worse, the Not revisited and the Closed, and gives each but the Closed its
priority after any raise. A held one reads "Held, could be Emergency", or "Held, at worst Routine"
if nothing would raise it, or "Held, by itself Watch" if it has no possible place.

### Keeping work

- Each change is stored at once, where it outlasts a browser that's killed. If the browser won't
  store it, the page says so until a later save works, and *Save to a file* still has everything.
- Text that's still in a form isn't stored, so the page asks before a reload, a closed tab or the
  File menu would lose it.
- Tabs share one inspection, and a change in one ends the Undo history of the others. A form asks
  before it replaces a finding, survey or landmark that has changed since it was opened. A tab that
  was asleep takes no answer about a finding that has changed meanwhile, until it has shown the
  change.
- A file or a stored inspection is refused if it lacks its list of findings or any of its five
  distances, if two findings or two landmarks share a number, or if a length, station or distance is
  out of range. It's refused too if it has carried findings without being a follow-up, or a Not
  revisited finding that has changed. A file is also refused if it has a name that the page doesn't
  write, such as a misspelled "note", since what that holds would be lost.
- If what was stored can't be read, the page says so, and offers that text as a download, exactly as
  it was stored. The offer stays through changes and reloads until it's discarded, which asks first.
  Each different text has its own offer, including any that an earlier version set aside. The offers
  aren't printed.

## What's proved, and what's only tested

The proofs cover the code that works out a report and changes an inspection, whatever the inspection
is. They say nothing of a call that panics. The brief's three rules are among them: **no foot is
counted twice, a station that occurs in two places is never placed by a guess, and a stretch is
never milder than its worst finding.** The table goes through the rules above by subject.

| Subject | Proved | Only tested |
|-|-|-|
| Where a finding is | A finding is placed just where its position says, and is held only if it has no such place. A label names the right reach. Recording or deleting a finding leaves the others alone. Saving a landmark moves no finding that's measured from another, and none that's in use is removed. | Spelling a station and its letter, and editing the survey. |
| The form | It gives the condition, side, position and length that were entered. It takes every finding that has a place, and every "Not sure yet" that fits somewhere, and nothing else. | Reading the typed numbers, keeping the note, and the preview. |
| Priorities | Each condition's own priority, and the kinds and level of each rule, are as in the tables. Every pair that lines up is found and raised, and nothing else is. Findings that are directly opposite go above Watch, however the distances are set. | Each condition's kind, the first distances, which of two equally grave rules names a pair, and the sliders. |
| Stretches and lengths | Every finding is in the report once: in a stretch, held, or closed. Stretches share no ground, part no findings that belong together, and are no larger than they have to be. Their lengths, the totals, the overlap, the order *worst first* and the count that are Urgent or worse are exact. | The counts of pairs and of raised findings, and which cards give the feet at each priority. |
| Held findings | The worst case is as defined, and a finding is given one just when it has a possible place. | That clarifying among those places never makes it worse than was said, the position that's shown, and the Draft stamp. |
| The map | On each side, no finding goes without a pin while a milder one has one. | That every finding in sight is drawn, and is handed its own priority. |
| Following up | What's carried and remembered, last time's date and repair length, each status and the counts are right, and no carried finding drops out or is deleted. The list of a status has just its findings, with the right priorities. The answers work just when and as the rules say, and none moves a finding. Saving the form never closes one. | Disabling the buttons, giving no answer while the form has a mistake, *Next downstream*, the findings that the form names, and that the whole report matches an ordinary inspection's. |
| The spreadsheet | Each stretch, held finding and closed finding has a row, with its priority, ends and lengths, if it has them, under the right headings. Each column of lengths adds up to the report's total. | The stretches' numbers, their lists of findings and pairs, the remarks, the order of the columns, and writing the file. |
| Keeping work | An unreadable text is discarded only after a question has been answered yes. | All the rest, including Undo, and that every saved file opens again, even an older version's. |

Unique numbers, ranges and the two conditions on carried findings are checked as the page runs.

What a screen draws, its words, and what each button is tied to are only tested. The screens are
read back and compared with figures that were worked out by hand, such as those of the example
above. They're also compared with a slow model of these rules, in rules/model.tests, for 12 invented
inspections and 6 follow-ups. The report's values, the spreadsheet and crowded maps are compared
with it on many more.

Touch is tested with Chromium's emulation, and not on a real phone. The rule for the tap that stops
a coasting page is tested, but noticing that the page is coasting has only been tried by hand. So
have killing the browser, and zooming the map with Ctrl and the wheel. How a printout breaks into
pages isn't tested.

## Limits

- Stet's pages are experimental, and this one has only been tried in Chromium.
- Stations have to rise going downstream, so a levee whose stations fall can't be entered.
- Undo goes back 200 steps at most, and a reload ends it. The question that's asked before an
  inspection is replaced mentions only leaving the page.
- A held finding's worst case takes no account of another finding that has no possible place.
  Placing that one across from it could still raise it.
- If a save fails and another tab then saves, the first tab's changes go on failing to save, with a
  warning.
- A phone may discard a tab without asking, and lose what was typed in a form.

These bugs are known:

- *New inspection of this levee* throws away a correction to the survey that another tab saves while
  its question is open.
- If a slider is dragged away and back to where it was, and Ctrl+Z is pressed next, the slider goes
  on showing the distance that was undone.
- The warning about a bad date runs the field's name into the date, as in "DateJun 15, 2026: Enter
  the year in full."

These questions are open for the owner:

- Nothing on a placed finding says that a held one could raise it. In the sample, #4 reads Urgent,
  but is Emergency if #5 is in Reach B. Should one name the other?
- A carried finding on ground that has left the survey can't be closed, deleted or changed until
  it's given a false place, so every later report is a Draft. Should it be possible to close it?
- Last time's repair length doesn't say that it left out held findings, so clarifying one looks like
  new damage. Should the report say that the last one was a Draft?
- A closed finding's note isn't in the report or the spreadsheet, so it never reaches the engineer.
  Should the Closed list give it?
- Moving a landmark can leave its findings held and lower others, with no warning. Should its form
  say so first, as the survey's does?
- A date that's refused can leave behind one that nobody meant: typing June 31 saves June 3. Should
  the date go back to what it was?
- A right click on the map moves the finding in the form, as a left click does. Should it be
  ignored?

## The code

| Folder in site/src | What it has |
|-|-|
| rules | The rules as plain functions, with no vars or views. Start at report.stet. standing.stet says where each finding stands, and answering.stet says what each answer button does. |
| state | The stored inspection, those that can't be read, Undo, and the questions that are asked before work is lost. |
| form, map, report, setup | The finding form, the map, the engineer's report, and the levee's settings. |
| views | The Inspect screen, its table, the File menu, and what the screens share. |

A file's tests are beside it. Tests of the page share helpers.tests, and rules/examples.tests builds
findings for any test.

The page uses Stet's look, data_table, gestures, undo, uploads, icons, tabs, dialogs, toasts,
tooltips, menus and shortcuts. It leaves out extra/zoomable, which scales a picture both ways, since
the map has to stretch along the levee alone while its labels keep their size. It leaves out the
combobox too, since a levee has few enough landmarks for a plain select.
