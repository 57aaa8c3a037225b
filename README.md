# Marquee

Marquee builds the page behind a "link in my profile", for someone whose old videos keep being
watched. Its blocks appear, expire and replace one another on time, and an episode can always be
found by its number or its title. It runs in the browser, with no server.

It's written in Stet, whose pages are experimental. It has only been tried in Chromium.

## Using it

1. It opens with a sample. Drag the slider, or press Play, and the phone shows what followers will
   see at that moment. Choose **start your own page** when you're ready.
2. Add links, countdowns, announcements and episodes. Each can have a start, an end, a priority and
   a block that it replaces. Drag the rows to set the page order. **Paste episodes** takes many at
   once from a spreadsheet.
3. Look under **Gaps** for the times when a top spot is open, no episode is current, or a
   replacement starts late. Each has a button that begins the fix.
4. **Export** gives one HTML file to put on any host. It follows each visitor's clock, and adding
   `#12` to its address looks up episode 12. Export again after you change anything.

Your page is saved in this browser only. **Page** saves and opens backups.

## The rules

These come from the brief.

- No block shows before its start, or stays featured at its end time.
- The top spots go to the active blocks with the highest priority, and page order settles a tie.
- An episode keeps its number forever. Once it has ended, it's in the archive.

Where the brief is silent, these apply.

- Active blocks that miss the top spots are listed below them, in page order. A new block goes at
  the top of that order.
- If a replacement has a start, the block that it replaces leaves then at the latest. If it has
  none, it waits for that block to leave. It competes by its own priority.
- An episode that's still waiting when it ends, or when its own replacement starts, goes straight to
  the archive then, even if what it waits for is later.
- Changing or removing one block may reveal another, with no warning.
- In the form for a new episode, Replaces follows Starts and Number until you choose something there
  yourself, even Nothing. It names the highest-numbered episode that's active at that start and has
  a lower number, or else Nothing. With Starts empty, it goes by the previewed time, or by now if
  that's later. While Number isn't usable, every active episode counts. A usable number is a whole
  number from 1 to 999,999, taken or not. Save keeps what Replaces shows, and it follows nothing
  after that.
- Saving a block never takes away another episode that visitors can find now, by the real clock.
  Where it would, that episode gets the moment that it came onto the page as its own start, its
  Replaces becomes Nothing, and a message names it. One Undo takes back the whole save. No other
  block is rewritten. An episode can still be postponed in its own form, and Undo, Redo and backups
  bring back their versions as they were.
- Removing a block leaves the others' times as they were, and never takes another episode off the
  page. There are two exceptions to the times.
  - A countdown that it cut short runs to its end again, unless another block took over then.
  - A block that it kept from ever showing may now show.
- An episode's number is chosen once. An episode can be withdrawn and put back, but its number
  never goes to another, even after Undo or opening an older backup. While it's withdrawn, it has no
  entry on the followers' page, and visitors can't find it.
- Starting a new page, opening the sample or opening a different page erases that record of numbers.
  It asks first if there's any work to lose, and is refused if another tab has changed the page
  meanwhile. Each copy of the sample is a different page, except that those saved by the earliest
  builds all count as one.
- A backup of this page asks first if it would change anything. It says that the changes since will
  be lost, and names the episodes that it would withdraw. It's refused if another tab changes the
  page meanwhile, and one with a clash of numbers is refused without a question. Undo takes it back.
- Export warns of how many episodes are withdrawn, but still downloads. That's the first thing in its
  dialog, and Download stays in sight, so passing messages are hidden meanwhile. Episodes with no
  address share one warning, which counts them. Those warnings and a backup's question name the five
  with the highest numbers, and say how many more there are.
- Escape and a reload ask before they throw away a change to a block's form, even if the cursor is
  still in that field. A partly typed date is a change. The profile is saved at each key.
- If another tab changes a block while its form is open, Save brings those changes into the form,
  and has to be pressed again. Where both changed a field, the form keeps its own.
- Whenever Save doesn't save, in a form or a paste, the reason is in sight. A form scrolls to the
  field that's wrong, and another tab's change is told of just above the buttons.
- A replacement is reported as late only if both blocks get a turn. Chains aren't followed any
  further, so if B replaces A and never shows, and C replaces B, a wait between A and C isn't
  reported as one. Where a block that never shows cuts another short, **Extend it** may not close
  the gap.
- Dates are typed in your time zone, and take effect at the same instant for every visitor.
- The export holds blocks that haven't started. They're hidden but not secret, and a visitor whose
  clock is wrong sees the page for the wrong time.
- If the browser has no room for a change, or blocks storage, the change stays in that tab alone. A
  warning along the top of the window says to save a backup, and a reload asks first. Both last until
  that tab stores a later change, even if you save a backup. Dialogs open below the warning. If
  another tab stores a change meanwhile, this one stores no more until it's reloaded.
- Scrolling never changes the previewed time, even if the swipe begins on a strip or on the slider.
  Nor does a touch that stops a scroll. A tap, a sideways drag and the mouse move it.
- In Blocks, a replaced episode is named by its number, and any other block by its emoji.

### Finding an episode

The box under "Here from an older video?" takes a number or words, and answers as the visitor types.

- The preview and the export give the same answer to the same search at the same moment.
- A number alone, such as 12, #12 or 012, finds just that episode, and never another.
- Anything else is split into words at spaces. An episode matches if every word is somewhere in its
  title, in any order, even inside a longer word. Second lines and other blocks aren't searched.
- Capitals and accents don't matter, and ’ is the same as '. Every other character stands for itself.
- Matches are listed from the highest number down. Ten are shown at most, and the rest are counted.
- If nothing is found, it says so, and offers the highest-numbered episode under "Try the newest
  one", set apart from where matches go. A box that's empty, or has only spaces, shows nothing.
- The top spots, the list below them and the archive don't change as someone types.

The ticket left these open, so I decided them.

- It searches "all my episodes", but no block shows before its start. So an episode that isn't on
  the page yet is never matched, counted or offered, and nor is a withdrawn one.
- A number is the digits 0 to 9, with or without one # before them, however many there are. So 2027
  doesn't find "Best of 2027", though "of 2027" does. +12 and 12. are words.
- Accents are the marks on Latin, Greek and Cyrillic letters, and the strokes in đ, ħ, ł, ø and ŧ.
  The marks of other scripts, such as Thai or Japanese, have to match. So do æ, œ, dashes and other
  quotes. Letters with the same capitals are the same, so ß is ss and ı is i.
- Any kind of space splits words, including a no-break space.

### Pasting episodes

- A paste is saved whole, as shown, or not at all, in one step for Undo. Pasting the same rows again
  changes nothing. It never takes an episode off the page, or shows one before its own start.
- It has up to 2,000 rows under a heading row. Cells are split by tabs if the heading has one, and
  else by commas, with a spreadsheet's quoting. Blank rows and outer spaces are ignored. Number and
  Title are needed, and Address and Starts are optional, in any order and any capitals. Other columns
  are named as ignored.
- A number is 12 or #12. A start is 2027-03-08 18:00, or 2027-03-08 for midnight, in your time zone.
  Otherwise a row follows the form's rules. A number that's in two rows makes both wrong. Wrong rows
  are listed first, and nothing can be saved while there is one.
- A row whose number is taken needs that episode's title, apart from capitals. An episode on the page
  takes the row's address, unless that's blank, and nothing else. A withdrawn one is skipped, unless
  you tick **Put back withdrawn episodes**. Then it takes the address likewise, keeps its words,
  emoji and priority, and is placed and timed as a new one.
- New episodes are added in number order, each at the top. For those with no start, you choose
  **Archive them**, or **Release them** from a first start, every 1 to 365 days, at the same local
  time. Each that has a start replaces what its form would suggest as it's added.
- Once all are added, one that's still active when a higher-numbered episode comes onto the page
  after its start gets the first such moment as its end. Each pasted episode that would have replaced
  it then replaces Nothing, and not some other episode. Pages that were saved before this rule aren't
  rewritten.
- If another tab changes the page, the outcome is worked out again. If Save is the first to find that
  out, it shows the new outcome and has to be pressed again. Escape and a reload ask before they
  discard what you've pasted. Cancel doesn't, as in a block's form.

The ticket left these open, so I decided them.

- **Archive them** gives an episode no start, and an end one minute into 1970, where the calendar
  begins. Its form shows that end, and Previous change doesn't stop there.
- Row numbers match the spreadsheet's. The heading is 1, and a blank row below it has a number,
  though it doesn't count toward the 2,000.
- A row with more cells than there are headings is wrong, since a comma has probably cut its title.
  A heading that's needed or optional can't be there twice, and a broken quote refuses the whole
  paste. A line break in a cell becomes a space.
- A start that the clocks skip moves forward, and one that they repeat is taken the first time.
- A row is checked in full even if it's skipped, or its start won't be used.
- An episode comes onto the page when visitors can first find it, even if that's in the archive. The
  ends are all worked out together, from the page as it is before any of them is given.
- A block on the page that still names a withdrawn episode under Replaces is left alone. So it can
  cut that episode short once it's put back.
- A paste ends an episode when it gives it an end. If #51 and #52 both replace #50, and #52 starts
  first, then #50 leaves before #51 starts. It has no end, though, so #51 still replaces it.

## What's proved, and what's only tested

These are proved for every page and every moment. The proofs are about the rules. What the screen
shows, and that each button and field passes the right values to a rule, are only tested. The files
are in site/src/rules/, unless they have a path.

**What followers see**

- Nothing is in any part of the page before its start, or among the top spots or the list below at
  or after its end. Every active block is in just one of those two (schedule.stet).
- The top spots hold the best active blocks in order, by priority from Urgent down to Low, and then
  by page order. None is open while a block is listed below, and that list is in page order
  (schedule.stet, block.stet).
- The archive has exactly the episodes that have ended and have no start still to come, whatever
  they wait for. Each is there once, from the highest number down. The passing of time never takes
  an episode off the page (schedule.stet).
- A block and its replacement are never active together, and one that waits can take over at the
  very moment (runs.stet).
- The timetable that's written into the export gives each part of the page just the blocks that
  those rules do, in the same order, at every millisecond from 1970 to 9999 (timetable.stet,
  exported_timetable.stet). The rest of the exported file, including the script that reads it, is only tested.
- A browser with no scripts is offered only blocks that had started by the export, and that are
  episodes or never leave (site/src/standalone.stet). That it's offered them all is only tested.

**Finding an episode**

These are proved of the preview's search (search.stet). The export has a script of its own, so its
answers, and #12 at the end of its address, are only tested. So are reading what's typed as a number,
words or a blank, leaving out capitals and accents, and the messages.

- It lists the ten highest-numbered episodes on the page that match, or all of them if there are
  fewer, and counts the rest exactly. An episode matches if it has the number, or if its title has
  every word.
- Digits alone, with or without a #, never list an episode that has another number.
- An episode is offered just when a search that isn't blank matches none, and it's the
  highest-numbered one on the page.
- It never lists or offers an episode before its start, or any other kind of block.

**Changing the page**

- A new block goes at the top, and an edited one stays in its place. A block that's moved lands just
  before the one that's named, or else last. The others keep their order (stack.stet).
- After a block is saved, every other episode that could be found at that moment still can. Just
  those that would have gone are rewritten, and only in Starts and Replaces, as the rule above says
  (stack.stet, staying_out.stet). That Save goes by the real clock, its message, and that it's one
  step for Undo are only tested.
- Removing a block keeps the others, with their order, words, numbers and priorities. It keeps their
  times too, apart from the two exceptions, and every other episode can be found at just the times
  that it could before (stack.stet, removal.stet). How far a block runs on under an exception is
  only tested.
- Withdraw keeps an episode's number and words, and the page accepts it back. If it's put back
  unchanged, with nothing else changed meanwhile, it has the same times (stack.stet). That the form
  accepts its words again is only tested.
- Undo, Redo and a backup bring back a version's blocks and withdrawn episodes as they were. An
  episode that the version doesn't have is kept as withdrawn, with its number (stack.stet). That it
  keeps its words and address isn't proved, though a test checks its title.
- No change to a page alters an episode's number, gives it to another, or loses the episode. That
  includes Undo, Redo and opening a backup of this page. The only exception is replacing the whole
  page with another (stack.stet, plan.stet, site/src/app.stet).
- A new block with a free number is accepted, and so is an edit that keeps the number. So is an
  earlier version whose blocks and numbers agree with the record (stack.stet).
- A page is only replaced after a yes, unless its blocks and numbers are the sample's, or it has none
  (site/src/app.stet, site/src/store.stet). Asking when only the profile has changed, and telling a
  backup of this page from a backup of another, are only tested.
- Going back to a backup of this page needs a yes too. The episodes that are gathered for that
  question are just those on the page that the backup's page lacks (site/src/app.stet, stack.stet).
  Noticing that a backup changes nothing is only tested. For both questions, so are the wording and
  the refusal after another tab's change.
- The block that a form makes has the form's start, end, number, priority and Replaces. A form is
  refused just when its title is blank, its address is refused or a link has none, an episode has no
  number, a countdown has no end, or its end isn't after its start. Opening a block gives a form
  with the same values (form.stet). Which addresses are refused is only tested.
- The episode that's suggested under Replaces is the one that the rule above names, and a suggestion
  never overrides a choice (succession.stet). Noticing that you've chosen, and which time stands in
  for an empty start, are only tested.
- Adding an episode with that suggestion never cuts short one with a higher number. If episodes all
  have starts and are current one at a time, they still are after adding one with a higher number
  than theirs and a start that's no earlier (succession.stet).

**Pasting**

- A paste is saved whole or not at all. It's never saved with a wrong row, or if the page's blocks or
  numbers have changed since it was worked out (paste.stet). That a good paste is accepted, and that
  it's one step for Undo, are only tested.
- It keeps every block that was there, in order, and changes only their addresses. Every episode can
  be found whenever it could before (paste.stet). Which addresses change, and that it adds nothing
  else, such as a skipped episode, are only tested.
- If it's saved, each row that's new or put back is among the blocks, with its number and title, and
  with the row's start if it has one (outcome.stet, paste.stet). The rules above then keep it hidden
  until that start, and keep its number forever. That its id and number are still free is checked as
  it's added.
- A row that was read without a mistake is only wrong if its number is taken, and only new if it's
  free. It's only unchanged, given an address, skipped or put back if that's the rule's outcome for
  it (outcome.stet). Comparing titles apart from capitals is only tested.
- As each episode is added, it replaces the highest-numbered lower one that's active at its start. It
  ends when the first higher episode comes onto the page while it's active, as the rule says, and
  otherwise is given no end. Just those that would replace a pasted episode that has an end replace
  Nothing instead (placing.stet). That a paste adds them in number order, and keeps what that gives
  them, is only tested. So is that replacing Nothing changes no block's times.
- In what a paste shows and saves, no episode that it adds replaces one that it gives an end
  (paste.stet).
- Reading the rows, the dates that Archive them and Release them give, and that pasting again changes
  nothing are only tested.

**Gaps**

- Open top spots are reported at just the moments ahead when there are some, with the right count.
  On a page that has episodes, so are the moments when none is current (gaps.stet).
- A late replacement is reported only between two blocks that both get a turn, after one has left
  and before the other starts (gaps.stet). That none is missed is only tested. Where a block has
  several replacements, only the wait for the first one counts.

**Checked as it runs**

A saved page or a backup is checked as it's read. It's refused if two blocks share an id, two
episodes share a number, a number isn't the one on record, or a block ends before it starts.

**Only tested**

- The exported file is opened in Chromium. On 24 drawn pages, its three lists and its search by
  number and by words are compared with a plain model, at each date and a millisecond before. The
  builder's preview of each is compared at one moment. The sample is checked at each of its changes,
  and there are two pages of 1,100 episodes. On one, they all wait for a countdown that's used again.
- The same searches are tried in the preview and the export, including on 2,000 episodes. There a key
  takes about 20 ms on a desktop, and about 30 ms at most with the export slowed to a quarter of its
  speed. It hasn't been tried on a phone.
- The export reads capitals and accents by the visitor's browser. In Chromium, that agrees with the
  preview on every character but ideographs and private ones, which aren't tried. An older browser
  may not know the capitals of letters that were added to Unicode since.
- A script pastes 2,000 rows with starts, archived and released. On a desktop, the outcome takes
  about a quarter of a second, and Save at most two. It hasn't been timed on a phone.
- The lineup, the timetable, late replacements, what a save rewrites, the placing of pasted episodes
  and the search are also compared with plain models, on generated pages.
- Export's warning of withdrawn episodes is compared with the exported file, after drawn steps.
- Example tests cover the editor's forecast, and escaping.
- Page tests read back what the builder draws, and try its main uses. They include dates that are
  typed across a change of the clocks, two tabs at once, and a tab that has missed another's work.
  A browser has no lock on its storage, so if two tabs save within milliseconds, one change may be
  lost.
- Warnings are checked to be in sight, which means wholly in the window with nothing over them, at
  390 by 750, 1366 by 650 and 1280 by 800. A script tries storage that's really full, or blocked.
- Drawn swipes, taps and drags are tried on each kind of strip and on the slider, with Chromium's
  imitation of a finger. A touch that stops a scroll was only tried by hand, and a real phone wasn't.
- A script kills Chromium three seconds after a save, and finds the episode there afterward.
- The moments that Next change stops at are compared with the lineup, on generated pages.
- A new episode's Replaces is tried in the form itself, on drawn pages and entries. A script picks
  the option that it already shows, with real keys, and checks that this counts as a choice.

## Working on it

    stet run --watch                 # serves it at http://127.0.0.1:8080
    stet prove --thorough
    stet test --thorough --scripts   # needs Node 22.15 or later, and Chromium
    stet release                     # writes the site to site/dist

In site/src/, rules/ has plain functions with no page in them. store.stet, playhead.stet and
editing.stet hold the state, and standalone.stet writes the export, with the files in exported/.
Most of the rest are views.

It uses Stet's look, icons, sortable, data_table, undo, uploads, dialog, menus, tabs, toasts,
tooltips, shortcuts and zoomable's cropper. I left these parts out.

- **combobox,** for "Replaces". A plain select can't be left half typed, and it opens a phone's own
  picker. The followers' search box can't use it either, since the export has none of Stet's code.
- **text_search,** for that box. It also merges dashes, quotes and digits, which have to stand for
  themselves.
- **data_table's own rows,** in a paste's outcome. Its cards gave the dates half a phone's width, so
  that's a list, with data_table's paging. Its `clipboard_text` only splits by tabs, so `csv` reads
  the rows.
- **toasts,** for the warning of a change that wasn't stored. A toast can be dismissed, and on a phone
  it covers a dialog's buttons.
- **range_slider** has two thumbs, and the time slider needs one.
- **panes,** since the preview has to stay as wide as a phone.
- **avatar,** since the portrait has to look the same in the export, which has none of Stet's code.
- **relative_time** follows the real clock, where the slider needs a count of whole days.
