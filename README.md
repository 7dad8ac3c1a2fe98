# Levee Inspection Report

A form for walking a levee after high water. Record burrows, cracks, slides and wet ground, and the
page puts them on one scale, raises the small problems that line up across the embankment, and
groups them into repair stretches for the district's engineer. It has no server, and keeps its work
in the browser.

It's written in Stet, whose pages are experimental. It has only been tried in Chromium. **Its
priorities come from sample rules, which are no agency's standard,** and the levee that it opens
with is invented.

## What the owner has decided

- **Watch findings don't count as repair length.** A foot is *to repair* if a placed finding that's
  Routine or worse, after any raise, lies on it, on either side. It's *to watch* if only Watch
  findings lie on it, whatever its stretch's priority. "Repair length" always means the feet to
  repair. The totals, the cards and the spreadsheet give the feet to watch beside it.
- **The repair length is also given as the feet at Emergency, Urgent and Routine,** in that order,
  by each finding's priority after any raise, and not by its stretch's. The totals and the
  spreadsheet's last three columns give all three, even a 0. A card gives them only if it has feet
  at more than one, and leaves out a 0. Held and closed findings add nothing.
- **A foot that's damaged on both slopes counts once.**

## Using it

    stet run --watch    # serves it at http://127.0.0.1:8080
    stet release        # writes the site to site/dist

- **Inspect.** Give a finding a side, a length and a position: a station such as 48+20, a distance
  from a landmark, or a click on the map. The form shows what it would line up with before you save
  it. Try *Clarify #5*, which is routine in one place and an emergency in the other.
- **A crowded map,** here or in the report, gives each side's pins to the worst findings in sight. A
  held finding counts at its worst case in each of its places, and comes after a placed one of that
  priority. So none goes without a pin while a milder one on its side has one.
- **Report** has the stretches, worst first, to print or to download as CSV.
- **Levee & rules** has the stationing and its jumps, the landmarks, and each rule's distance. **No
  scroll changes a distance.** A finger sets one by a tap, or by a drag that begins sideways. A tap
  that stops the page from coasting is part of the scroll.
- **File** starts afresh or follows up, and saves or opens an inspection. Undo lasts until the page
  is reloaded, and goes back 200 steps at most.

## Following up

*Follow up this inspection* starts the next one, and *carries* every finding that isn't closed, with
its number and all that was recorded. Each remembers last time's condition and length, and the date
of the inspection where it was last seen, if that had one. Only a follow-up shows statuses.

| Status | A finding that's |
|-|-|
| New | recorded in this inspection. It can be deleted, and can't be closed. |
| Not revisited | carried, with no answer yet. It counts in full, and doesn't make the report a Draft. |
| Same | revisited, with last time's condition and length. |
| Better | revisited, and its own priority or its length has fallen, and neither has risen. |
| Worse | revisited, and changed in any other way. Raises play no part in either. |
| Closed | Repaired, or No longer found. It's in no stretch, pair, length or worst case, or on the map. |

- A finding is revisited by confirming it, or by changing its condition or length. Its position,
  side and note are no answer.
- **Taking back a closure keeps the condition and length that the finding was closed with.** It's
  then Not revisited if both are last time's, and otherwise Better or Worse. Taking back any other
  answer restores last time's condition and length.
- **No answer moves a finding that has a place.** While the form has a new side or position, all the
  answer buttons are disabled, and the form says why. *Save changes* moves it. Choosing which place
  a held finding's station means is no move.
- **No finding drops out unseen.** A carried one can't be deleted, and is in a stretch or held until
  it's closed. A held one can't be closed. A closed one stays closed if the survey changes, and its
  landmark can't be removed.
- **A follow-up's stretches, priorities and lengths are those of an ordinary inspection** with the
  same findings, less the closed ones.
- The report's *Since the last inspection* has that inspection's date, its repair length as it stood
  when the follow-up began, today's, and the count of each status. It lists the Worse, the Not
  revisited and the Closed. The spreadsheet ends with a row for each closed finding.
- In those lists, a Worse or Not revisited finding has its priority after any raise, or if it's
  held, its worst case: "Held, could be Emergency", or "Held, at worst Routine" if nothing would
  raise it. One with no possible place is promised no ceiling: "Held, by itself Watch". A closed one
  has none. Last time's repair length is one figure.

The ticket left these open:

- *Next downstream* opens the Not revisited findings in turn, from the carried finding that was last
  opened, and then goes round to any that were passed over. A held one comes at the first place where
  it could be, or last if it has none. An answer doesn't open the next by itself, so that a double
  tap can't confirm a finding that nobody has looked at.
- An answer also saves what's been typed in the form, such as a note, in the same step of Undo.
  Taking one back doesn't save a condition or length that was typed.
- A position is new if it's given differently, even for the same foot, or is only half typed. So is
  another reach, or "Not sure yet", for a finding that has a place.
- A held finding can be confirmed. A closed one can't be edited until its answer is taken back.
- The form names each Not revisited finding of the same kind and side that shares a foot with one
  that's being added. If either is held, any place where it could be counts.
- A closed finding's station has the letter of the reach that was chosen, for as long as that choice
  fits the survey.

## Keeping work

- Each change is stored at once, where it outlasts a browser that's killed. If the browser won't
  store it, the page says so until a later save works, and Save to a file still has everything.
- Text that's still in a form isn't stored. The page asks before a reload, a closed tab or the File
  menu would lose it, but a phone may discard a tab without asking.
- Tabs share one inspection. A change in one ends the Undo history of the others. A form asks before
  it replaces a finding, survey or landmark that has changed since it was opened. A tab that was
  asleep takes no answer about a finding that has changed meanwhile, until it has shown the change.
- If what was stored can't be read, the page says so, and offers that text as a download, exactly as
  it was stored. The offer stays through changes and reloads until it's discarded, which asks first.
  Each different text has its own offer, including any that an earlier version set aside. The offers
  aren't printed.

## The sample rules

| By itself | Watch | Routine | Urgent | Emergency |
|-|-|-|-|-|
| Burrow | Small holes | Large or active den | Collapsed den | |
| Crack | Hairline crack | Open crack | Crack toward the crown | |
| Slide | | Shallow slough | Deep slide | Slide into the crown |
| Wet ground | Soft, damp ground | Clear seepage | | Boil carrying soil |

| Rule | What it covers | Within, until it's changed | At least |
|-|-|-|-|
| Seepage path | A riverside burrow or crack, and landside wet ground | 100 ft | Urgent |
| Through opening | A burrow or crack on each side | 50 ft | Urgent |
| Thinned section | A slide, and anything on the other side | 75 ft | Urgent |
| Both faces | Any two findings on opposite sides | 25 ft | Routine |

## Choices that the brief left open

- The one scale is whole feet from the upstream end. A finding starts at its position and runs
  downstream. Positions are kept as they were given, so correcting the survey moves the findings.
- Two findings on opposite sides line up if the clear ground between them is within a rule's
  distance. Both go one step above the worse of the two, and at least to the rule's level. A raise
  doesn't pass on down a chain.
- Findings share a stretch if they line up or are within 50 ft, which can be changed.
- Where findings of different priorities overlap, a foot counts once, at the worst of them. So the
  three figures add up to the repair length, and a 5 ft boil inside 200 ft of Routine damage makes
  5 ft Emergency and 195 ft Routine.
- Sound ground inside a stretch is neither to repair nor to watch. The overlap is what the findings'
  own lengths come to, less both the feet to repair and the feet to watch.
- An inspector who can't tell which place a station means can say so. The finding is then *held*:
  it's in no stretch, it's shown with the worst that it could turn out to be, and the report is
  stamped Draft. The same happens to a finding that a change to the survey leaves without a place.
  An answer is asked for again if the survey moves the places that it chose between.
- The form refuses "Not sure yet" for a finding that runs past the end of the levee in all of its
  places. An inspection that already has one still opens, with it held. It can be confirmed as it
  is, but the form saves no change to it until it fits.
- A held finding's worst case is taken over every place where its station, or its landmark's, would
  have it start, even if it would then run past the end. If there's no such place, it's shown as
  what it is by itself. The notice of held findings, the table and the spreadsheet all list it at
  its worst case, with its position as it was given. It raises no other finding until it's placed,
  but the form says when a finding may line up with it.

## What's proved

These rules are proved of the code that works out a report and changes an inspection, whatever the
inspection is. They say nothing of a call that panics. What a screen draws, what each button is tied
to, and the words for each priority and status are only tested.

The brief's three rules, in site/src/rules:

- **No foot is counted twice.** In each stretch and in the totals, the feet to repair and the feet
  to watch are exactly those defined above, and together they're the number of feet that have a
  placed finding on them. A stretch has nothing to repair just when its priority is Watch. No two
  stretches share any ground.
- **A station that occurs in two places has to be clarified.** A finding is placed only at the one
  foot that has its station, or at the foot that was chosen, or at its distance from a landmark
  that's placed in that way. It's held only if there's no such foot at which it fits on the levee.
  A station's label has a reach's letter wherever the number is used twice, and that reach has the
  number at that foot. Spelling the number and the letter is only tested.
- **A stretch's priority is that of its worst finding,** after any raise, and a raise never lowers
  a finding.

The rest of the report:

- Every finding is in the report once: in one stretch, held, or closed.
- Each condition has the priority in the table above. Each rule covers just the kinds there, within
  the distance that's set for it, and has the level there. Which kind a condition belongs to is only
  tested. Findings that are directly opposite always go above Watch, however the distances are set.
- Every pair of placed findings that a rule applies to is found, raised as described above, and put
  in one stretch. Close neighbors share a stretch too. Nothing is raised without such a pair.
- A stretch is no larger than it has to be. Each finding after its first is close to an earlier one,
  or starts no later than something that an earlier one lines up with.
- A held finding's worst case is the highest priority that it would have at any place where it might
  start, counting placed findings and other held ones. If the survey leaves it no such place, its
  worst case is just its own priority, and **it may turn out worse** once it's given one.
- In each stretch and in the totals, the feet at a priority are exactly those whose worst placed
  finding has it, after any raise. The feet at Emergency, Urgent and Routine add up to the repair
  length. Milder work never hides a stretch's worst finding: a 5 ft boil always makes at least 5 ft
  of Emergency.
- *Worst first* lists each stretch once, and none below a milder one. The count of stretches that
  are Urgent or worse is exact. The overlap is the placed findings' lengths, less the feet to repair
  and to watch.
- Of the findings that the map draws on one side, none goes without a pin while a milder one has
  one. A held one is milder than a placed one of the same priority. Giving the map each finding's
  priority or worst case is only tested.

Following up:

- A follow-up has just the findings that weren't closed, with all that was recorded, and each is in
  a stretch or held. Each is Not revisited, and remembers its condition, its length and when it was
  last seen. The numbering goes on, and last time's date and repair length are those of the
  inspection that was followed up.
- Each status is as the table above defines it, and the six counts add up to all the findings. The
  list of a status has just its findings, in order of number.
- The priority for a finding in *Since the last inspection* is its priority after any raise, or its
  worst case if it's held. Just when it has no possible place, it's given its own priority and no
  worst case. Only a closed finding has none.
- Deleting never removes a carried finding. Saving one from the form never closes it or changes what
  it remembers, and is an answer only if its condition or length has changed.
- Any carried finding can be answered, except that one with no place can't be closed. The answer
  itself changes nothing else. Taking back a closure never changes the condition or length, whatever
  is in the form, and leaves the status that's given above. Taking back any other answer restores
  last time's condition and length.
- An answer, with all that it saves from the form, changes no finding's side or position, except to
  say which place is meant by the station of one that has no place. It saves the note, and a carried
  finding that isn't moved can always be confirmed. Disabling the buttons, and giving no answer if
  the form has a mistake, are only tested.
- A closed finding is in no stretch and isn't held, whatever the survey is. All the claims above
  hold for the other findings, whatever their statuses. Comparing a follow-up's whole report with an
  ordinary inspection's is only tested.

What goes in and comes out:

- The spreadsheet has a row for each stretch, held finding and closed finding. A stretch's row has
  its priority, where it starts and ends, and its feet to repair, to watch and at each priority,
  each under its own heading. Those five lengths are numbers, even 0, and each of their columns adds
  up to the report's total.
- A held finding's row has no stations and no lengths, and its Priority is its worst case. A closed
  one's has only "Closed", its name and a remark. The stretches' numbers, the remarks, the order of
  the columns and writing the rows to the file are only tested.
- The finding that the form gives has the condition, side, position and length that were entered,
  and no choice of place but the inspector's. It has a place on the levee unless they said "Not sure
  yet", and then it fits in at least one of its station's places. One that has a place is never
  refused, and nor is a "Not sure yet" that fits somewhere. Reading the typed numbers and keeping
  the note are only tested.
- Recording or deleting a finding leaves the others alone. Saving a landmark moves no finding that's
  measured from another. A landmark is removed only if no finding is measured from it.
- *Discard* removes an unreadable text only after a question has been answered yes. That it removes
  just that text, and that nothing else loses one, is only tested.

## What's checked as it runs

No two findings or landmarks share a number, and each length, station and distance is in its range.
A file or saved inspection that breaks this is refused, and so is one that lacks its list of
findings or any of its five distances. A file is also refused if it has a name that the page doesn't
write, such as a misspelled "note", since what that holds would be lost.

Only a follow-up has carried findings, and one that's Not revisited has last time's condition and
length. A file or saved inspection that breaks either rule is refused too.

## What's only tested

- **What the screens show.** The report's cards, totals, held findings and Draft stamp, the table,
  the map's labels and the downloaded file are read back for 12 invented inspections, and the form's
  preview for 4. They're compared with a slow model, rules/model.tests, which is written from this
  page. Other tests compare the sample's screens with answers that were worked out by hand. That
  includes the order of the feet at each priority, and which cards give them.
- A follow-up's totals, statuses and *Since the last inspection* lists are read back for 6 invented
  ones. The order of *Next downstream*, the findings that the form names, and tying each button to
  its answer are only tested too, and so is that the lists' status marks line up.
- The report's values and the CSV's text are compared with that model on many more inspections.
  No proof covers the counts of pairs and of raised findings, which of two equally grave rules a
  pair is named after, the spreadsheet's lists of a stretch's findings and pairs, or the position
  that's shown for a held finding.
- That every file that the page saves opens again, with all that was in it. That's tried on many
  invented inspections and follow-ups, and on a file from the version before files were checked so
  closely.
- That choosing among a station's places never makes a held finding worse than was said.
- That the map's pins carry the right priorities and worst cases, and that every finding in sight is
  drawn. Crowded maps are compared with that model at many widths.
- That no swipe or turn of the wheel changes a distance, and that a finger, the mouse and the
  keyboard can each set one. Touch is Chromium's emulation, and not a real phone.
- The rules' first distances, the wording, the map's drawing and gestures, the cross sections, the
  printout's text, editing the survey, Undo, and keeping work.

`stet prove --thorough` and `stet test --thorough --scripts` check it all. The page tests need
Chromium. Killing the browser, zooming the map with Ctrl and the wheel, and stopping a coasting page
on a slider have only been tried by hand. How a printout breaks into pages isn't tested.

## Limits

These are limits of the page as a whole:

- Stations have to rise going downstream, so a levee whose stations fall can't be entered.
- Undo goes back 200 steps at most, and a reload ends it. The question that's asked before an
  inspection is replaced mentions only leaving the page.
- A held finding's worst case takes no account of another finding that has no possible place.
  Placing that one across from it could still raise it.
- If a save fails and another tab then saves, the first tab's changes go on failing to save, with a
  warning.

These are known bugs:

- *New inspection of this levee* throws away a correction to the survey that another tab saves while
  its question is open.
- If a slider is dragged away and back to where it was, and Ctrl+Z is pressed next, the slider goes
  on showing the distance that was undone.
- The warning about a bad date runs the field's name into the date, as in "DateJun 15, 2026: Enter
  the year in full."

These are open questions for the owner:

- Nothing on a placed finding says that a held one could raise it. In the sample, #4 reads Urgent,
  but is Emergency if #5 is in Reach B. Should one name the other?
- A carried finding on ground that has left the survey can't be closed, deleted or changed until
  it's given a false place, so every later report is a Draft. Should it be possible to close it?
- Last time's repair length doesn't say that it left out held findings, so clarifying one looks like
  new damage. Should the report say that the last one was a Draft?
- A closed finding's note isn't in the report or the spreadsheet, so it never reaches the engineer.
  Should the Closed list give it?
- Moving a landmark can leave its findings held and lower others, with no warning. Should its form
  say so first, as the survey's does?
- A date that's refused can leave behind one that nobody meant: typing June 31 saves June 3. Should
  the date go back to what it was?
- A right click on the map moves the finding in the form, as a left click does. Should it be
  ignored?

## The code

| In site/src | |
|-|-|
| rules | Stations, placing, lining up, grouping, the report, following up, and reading saved text. It has no vars or views. |
| state | The saved inspection, those that can't be read, Undo, and the questions that are asked before work is lost. |
| form, map, report, setup | The finding form, the strip map, the engineer's report, and the levee's settings. |
| views | The Inspect screen, its table, the File menu, and what the screens share. |

It uses Stet's look, data_table, gestures, undo, uploads, icons, tabs, dialogs, toasts, tooltips,
menus and shortcuts. It leaves out extra/zoomable, which scales a picture both ways, since the map
has to stretch along the levee alone while its labels keep their size. It leaves out the combobox
too, since a levee has few enough landmarks for a plain select.
