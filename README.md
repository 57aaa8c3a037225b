# Marquee

Marquee builds the page behind a "link in my profile", for someone whose old videos keep being
watched. You stack links, countdowns, announcements and episodes, which appear, expire and replace
one another on time. An episode that has ended moves to an archive, where a visitor can still find
it by its number or its title. Marquee runs in the browser with no server, and exports your page as
one HTML file.

## Running it

You need Stet, and Node 22.15 or later. Run this in the project's folder, and then open
http://127.0.0.1:8080.

    stet run --watch

## Making a page

Marquee opens with a sample. Drag the slider or press **Play**, and the phone shows what followers
will see at that moment. These steps go from there to a page of your own.

1. Press **start your own page**. The page is now empty.
2. Press **Add a block**, and then **Episode**. Type `Dumplings` under Title, `12` under Number and
   `example.com/dumplings` under Web address. It already starts now, so press **Save**.
3. Add another episode, with the title `Noodles` and the address `example.com/noodles`. Its number
   is already 13. Change Starts to a week from today, and leave Replaces at "#12 Dumplings". Save
   it.
4. Press **Next change**, beside Play. The preview jumps ahead a week, to when Noodles has the top
   spot and Dumplings is in the archive.
5. Press **Export**, which warns of a gap because two of the three top spots are open. Press
   **Download index.html**, and open that file.
6. Type `12` under "Here from an older video?", and the page finds Dumplings. So does adding `#12`
   to its address. `13` finds nothing until next week, when the same file will feature Noodles.

Put the file on any web host, and export again after each change. Any block can have a start, an
end, a priority and a block that it replaces, and you drag the rows to set the page order. **Paste
episodes** takes many at once from a spreadsheet. **Gaps** lists the times when a top spot is open,
no episode is current, or a replacement starts late, each with a button that begins the fix.
**Page** saves and opens backups.

## What's proved, and what's only tested

The proofs hold for every page and every moment, and are about [the rules](#the-rules) below. What
the screen shows, and that each button and field passes the right values to a rule, are only tested.
The files are in site/src/rules/, unless they have a path.

**What followers see** is proved in schedule.stet, block.stet and runs.stet.

- Nothing is anywhere on the page before its start, or in the top spots or the list below at or
  after its end. Every active block is in just one of those two, in the right order, and no top spot
  is open while a block is listed below.
- The archive has exactly the episodes that have ended and have no start still to come, once each,
  from the highest number down. The passing of time never takes an episode off the page.
- A block and its replacement are never active together, and one that waits can take over at the
  very moment.
- The export's timetable gives each part of the page just those blocks, in that order, at every
  millisecond from 1970 to 9999 (timetable.stet, exported_timetable.stet). The rest of the exported
  file is only tested, including its script, its search and its escaping.
- A browser with no scripts is offered only blocks that had started by the export, and that are
  episodes or never leave (site/src/standalone.stet). That it's offered them all is only tested.

**The preview's search** is proved in search.stet. Reading what's typed as a number, words or a
blank is only tested, and so are leaving out capitals and accents, and the messages.

- It lists the ten highest-numbered episodes on the page that match, and counts the rest exactly. It
  offers the highest-numbered one on the page just when a search that isn't blank matches none.
- Digits alone, with or without a #, never list an episode that has another number. No search lists
  or offers an episode before its start, or any other kind of block.

**Changing the page** is proved in stack.stet, and in the files that are named.

- No change alters an episode's number, gives it to another, or loses the episode, unless it
  replaces the whole page (plan.stet, site/src/app.stet). A new block with a free number is
  accepted, and so are an edit that keeps the number and an earlier version that agrees with the
  record of numbers.
- A new block goes at the top, an edited one stays in its place, and a moved one lands where it's
  sent. The others keep their order.
- After a save, every other episode that could be found still can. Just those that would have gone
  are rewritten, and only in Starts and Replaces (staying_out.stet). That Save goes by the real
  clock, its message, and that it's one step for Undo are only tested.
- Removing a block keeps the others' order, words, numbers and priorities, and their times apart
  from the two exceptions. Every other episode can be found at just the times that it could before
  (removal.stet). How far a block runs on under an exception is only tested.
- Withdraw keeps an episode's number and words, and the page accepts it back. If nothing has changed
  meanwhile, it has the same times. That the form accepts its words again is only tested.
- Undo, Redo and a backup bring back a version's blocks and withdrawn episodes as they were. An
  episode that the version lacks is kept as withdrawn, with its number. That it keeps its words and
  address isn't proved, though a test checks its title.
- Going back to a backup needs a yes, and the episodes that are gathered for that question are just
  those that the backup's page lacks. Replacing the page needs one too, unless its blocks and
  numbers are the sample's or it has none (site/src/app.stet, site/src/store.stet). The rest of the
  rules on backups and other tabs are only tested.
- The block that a form makes has the form's start, end, number, priority and Replaces, and opening
  a block gives a form with the same values. A form is refused just when the rules say (form.stet).
  Which addresses are refused is only tested.
- Replaces suggests the episode that the rule names, and never overrides a choice. Taking the
  suggestion never cuts short a higher-numbered episode. If episodes all have starts and are current
  one at a time, they still are after adding a higher one that starts no earlier (succession.stet).
  Noticing that you've chosen, and which time stands in for an empty start, are only tested.

**Pasting** is proved in paste.stet, outcome.stet and placing.stet. Reading the rows, comparing
titles and the dates that Archive them and Release them give are only tested. So are that a good
paste is accepted, that it's one step for Undo, and that pasting it again changes nothing.

- A paste is saved whole or not at all. It's never saved with a wrong row, or if the page's blocks
  or numbers have changed since it was worked out.
- It keeps every block that was there, in order, and changes only their addresses. Every episode can
  be found whenever it could before. Which addresses change, and that it adds nothing else, such as
  a skipped episode, are only tested.
- A row that was read without a mistake is only wrong if its number is taken, and only new if it's
  free. It's only unchanged, given an address, skipped or put back if the rules say so.
- Each row that's new or put back is saved with its number, its title and any start that it has.
  That its id and number are still free is checked as it's added.
- Each added episode is given the Replaces and the end that the rules say. That a paste adds them in
  number order and keeps what that gives them is only tested, as is that replacing Nothing changes
  no block's times.
- No episode that a paste adds replaces one that it gives an end.

**Gaps** are proved in gaps.stet.

- Open top spots are reported at just the moments ahead when there are some, with the right count.
  On a page that has episodes, so are the moments when none is current.
- A late replacement is reported only between two blocks that both get a turn, after one has left
  and before the other starts. That none is missed is only tested.

**The tests** compare the rules with plain models on generated pages, and read back what the builder
draws, including with two tabs, a change of the clocks and an imitated finger. They check that
warnings are wholly in sight at 390 by 750, 1366 by 650 and 1280 by 800. The scripts in test/ drive
the built site and its export in Chromium. They follow the example above, compare 24 drawn pages
with a model, and search for every character but ideographs and private ones. They also try 2,000
episodes, full or blocked storage, and a killed browser. A touch that stops a scroll has no test.

## The rules

### What must always hold

- No block shows before its start, or stays featured at its end time.
- The top spots go to the active blocks with the highest priority, from Urgent down to Low, and page
  order settles a tie.
- An episode keeps its number forever. The number is chosen once and never goes to another episode,
  even after Withdraw, Undo or opening an older backup. Once the episode has ended, it's in the
  archive.
- Removing a block or pasting never takes another episode off the page. Saving a block never takes
  away another that visitors can find now.
- The preview and the export give the same answer to the same search at the same moment.

### When blocks show

- Dates are typed in your time zone, and take effect at the same instant for every visitor.
- Active blocks that miss the top spots are listed below them, in page order. A new block goes at
  the top of that order.
- If a replacement has a start, the block that it replaces leaves then at the latest. If it has
  none, it waits for that block to leave. It competes by its own priority.
- An episode that's still waiting when it ends, or when its own replacement starts, goes straight to
  the archive then, even if what it waits for is later. An episode *comes onto the page* when
  visitors can first find it, even if that's in the archive.
- Gaps reports a replacement as late only if both blocks get a turn. Where a block has several
  replacements, only the wait for the first one counts.

### Editing

- A form is refused if its title is blank, its address is unusable or a link has none, an episode
  has no number from 1 to 999,999, a countdown has no end, or its end isn't after its start.
- In a new episode's form, Replaces follows Starts and Number until you choose something there, even
  Nothing. It names the highest-numbered episode that's active at that start and has a lower number,
  or else Nothing. With Starts empty, it goes by the previewed time, or by now if that's later.
  While Number isn't from 1 to 999,999, taken or not, every active episode counts. Save keeps what
  Replaces shows, and it follows nothing after that.
- Where a save would take away another episode, by the real clock, that episode gets the moment that
  it came onto the page as its own start. Its Replaces becomes Nothing, and a message names it. No
  other block is rewritten, and one Undo takes back the whole save. An episode can still be
  postponed in its own form, and Undo, Redo and backups bring back their versions as they were.
- Removing a block leaves the others' times as they were, with two exceptions. A countdown that it
  cut short runs to its end again, unless another block took over then. A block that it kept from
  ever showing may now show.
- A withdrawn episode isn't on the followers' page and can't be found, until it's put back.
- Escape and a reload ask before they throw away pasted rows or a change to a form, even a partly
  typed date or a field that still has the cursor. Cancel doesn't ask. The profile is saved at each
  key.
- Whenever Save doesn't save, in a form or a paste, the reason is in sight. A form scrolls to the
  field that's wrong, and another tab's change is told of just above the buttons.
- In Blocks, a replaced episode is named by its number, and any other block by its emoji.
- A tap, a sideways drag and the mouse move the previewed time. Scrolling never does, even if the
  swipe begins on a strip or on the slider, and nor does a touch that stops a scroll.

### Finding an episode

- The search box answers as the visitor types, and the rest of the page doesn't change. It never
  matches, counts or offers an episode that isn't on the page.
- Any count of the digits 0 to 9, with or without one # before them, is a number. So 12, #12 and 012
  find just episode 12, while +12 and 12. are words.
- Anything else is split into words at any kind of space. An episode matches if every word is in its
  title, in any order, even inside a longer word. Second lines and other blocks aren't searched.
- Capitals and accents don't matter, and ’ is the same as '. Letters with the same capitals are the
  same, so ß is ss and ı is i. Accents are the marks on Latin, Greek and Cyrillic letters, and the
  strokes in đ, ħ, ł, ø and ŧ. Every other character stands for itself, including æ, œ, dashes,
  other quotes and the marks of scripts such as Thai or Japanese.
- Matches are listed from the highest number down. Ten are shown at most, and the rest are counted.
- If nothing is found, it says so, and offers the highest-numbered episode under "Try the newest
  one", set apart from where matches go. A box that's empty, or has only spaces, shows nothing.

### Pasting episodes

- A paste is saved whole, as shown, or not at all, in one step for Undo. Pasting the same rows again
  changes nothing. Wrong rows are listed first, and nothing can be saved while there is one.
- It has up to 2,000 rows under a heading row. Number and Title are needed, and Address and Starts
  are optional, in any order and any capitals, but none of those can be there twice. Other columns
  are named as ignored.
- Cells are split by tabs if the heading has one, and else by commas, with a spreadsheet's quoting.
  A broken quote refuses the whole paste. Outer spaces are ignored, and a line break becomes a
  space. Rows are numbered as in the spreadsheet, with the heading as 1, so a blank row below it has
  a number though it's otherwise ignored.
- A number is 12 or #12. A start is 2027-03-08 18:00, or 2027-03-08 for midnight. A time that the
  clocks skip moves forward, and one that they repeat is taken the first time.
- A row is wrong if it breaks the form's rules, shares its number with another row, or has more
  cells than there are headings. It's checked in full even if it's skipped, or its start won't be
  used.
- A row whose number is taken needs that episode's title, apart from capitals. An episode on the
  page takes the row's address, unless that's blank, and nothing else. A withdrawn one is skipped,
  unless you tick **Put back withdrawn episodes**. Then it takes the address likewise, keeps its
  words, emoji and priority, and is placed and timed as a new one.
- For episodes with no start, **Release them** gives a first start and then one every 1 to 365 days,
  at the same local time. **Archive them** gives no start, and an end one minute into 1970, where
  the calendar begins. The form shows that end, and Previous change doesn't stop there.
- Episodes are added in number order, each at the top. Each that has a start replaces what its form
  would suggest as it's added.
- Once all are added, one that's still active when a higher-numbered episode comes onto the page
  after its start gets the first such moment as its end. The ends are all worked out before any is
  given. Each pasted episode that would have replaced one with such an end replaces Nothing instead.
  So if #51 and #52 both replace #50 and #52 starts first, #51 still replaces #50, which was given
  no end. A page that an earlier build saved isn't rewritten to fit this.

### Storage, backups and other tabs

- If the browser has no room for a change, or blocks storage, the change stays in that tab alone. A
  warning along the top of the window says to save a backup, dialogs open below it, and a reload
  asks first. That lasts until the tab stores a later change, even if you save a backup.
- A saved page or a backup is checked as it's read. It's refused if two blocks share an id, two
  episodes share a number, a number isn't the one on record, or a block ends before it starts.
- A backup of this page asks first if it would change anything. It says that the changes since will
  be lost, and names the episodes that it would withdraw. Undo takes it back. One with a clash of
  numbers is refused without a question.
- Starting a new page, opening the sample or opening a different page erases the record of numbers,
  so it asks first if there's any work to lose. Each copy of the sample is a different page, except
  that those saved by the earliest builds all count as one.
- Opening a backup or replacing the page is refused if another tab changes the page meanwhile.
- If another tab changes a block while its form is open, Save brings those changes into the form,
  and has to be pressed again. Where both changed a field, the form keeps its own.
- If another tab changes the page during a paste, the outcome is worked out again. If Save is the
  first to find that out, it shows the new outcome and has to be pressed again.

### Exporting

- The export follows each visitor's clock, and `#12` at the end of its address looks up episode 12.
- Export warns first of how many episodes are withdrawn, but still downloads. Download stays in
  sight, so passing messages are hidden meanwhile.
- Episodes with no address share one warning, which counts them. Those two warnings and a backup's
  question name the five episodes with the highest numbers, and say how many more there are.

## Known limits

- Stet's pages are experimental, and Marquee has only been tried in Chromium, never on a real phone.
  A visitor's older browser may not know the capitals of letters that are new to Unicode.
- Your page is saved in one browser only, so save backups. A crash soon after its storage was full
  can lose saved work, and so can two tabs that save within milliseconds.
- If one tab can't store a change and another then stores one, the first stores no more. Save a
  backup from it, and reload it.
- Once two devices have each given out the same number, they refuse each other's backups. Start a
  new page on one and open the other's backup there, which loses the first one's changes.
- Blocks that haven't started are hidden in the export, but anyone can read them in the file, so add
  a secret only when it's due. A visitor whose clock is wrong sees the page for the wrong time.
- Changing or removing a block may reveal another, with no warning. Replacing a countdown early
  shows what was waiting for it, so give that block a start of its own first.
- Gaps doesn't follow chains. If B replaces A and never shows, and C replaces B, a wait between A
  and C isn't reported as late. If B cuts A short, **Extend it** may do nothing until B replaces
  Nothing.
- A block that still names a withdrawn episode under Replaces can cut it short once it's put back.
  Have that block replace Nothing.
- In a paste, two lone quote marks, such as ditto marks, swallow the rows between them. Check the
  count of rows, or paste only the four columns.
- If two pasted episodes have the same start, both can be found, but the lower one "never gets its
  turn" and isn't folded away as finished. Give them different times.
- `1984` doesn't find an episode called "1984", so put a word in such a title. `episode 12` and
  `# 12` don't find #12, `oeufs` doesn't find "Œufs", `'n'` doesn't find "‘n’", and `ωδη` doesn't
  find "ᾠδή". Until some episode is out, there's no search box, and `#12` gets no answer.
- On a phone, you may have to scroll a form to see Replaces and its forecast. A passing message can
  cover Save for about six seconds, so dismiss it or wait.
- After three Escapes in a row in a changed form, Escape no longer closes the question. Press one of
  its buttons.
- With 2,000 episodes on a desktop, a step takes about three seconds at most, and a key in the
  search box about 20 ms. Export takes about 16 seconds if they're all current at once, so give old
  ones ends.

## Working on it

    stet prove --thorough
    stet test --thorough --scripts   # needs Chromium
    stet release                     # writes the site to site/dist

In site/src/, rules/ has plain functions with no page in them. store.stet, playhead.stet and
editing.stet hold the state, and standalone.stet writes the export, with the files in exported/.
Most of the rest are views. Tests share their steps through the two helpers.tests, and scripts
through test/support/. Keep a spec function, a test's plain model and the export's script apart from
the code that they resemble, so that one slip can't change both.

Marquee uses Stet's look, icons, sortable, data_table, undo, uploads, dialog, menus, tabs, toasts,
tooltips, shortcuts and zoomable's cropper. It leaves these parts out.

- **combobox** isn't used for Replaces, since a plain select can't be left half typed and opens a
  phone's own picker. Neither it nor **avatar** can go in the export, which has none of Stet's code.
- **text_search** merges dashes, quotes and digits, which have to stand for themselves.
- **data_table's** cards gave a paste's dates half a phone's width, so the outcome is a list with
  its paging. Its `clipboard_text` only splits by tabs, so `csv` reads the rows.
- **toasts** can be dismissed and can cover buttons, so they don't warn of an unstored change.
- **range_slider** has two thumbs, **panes** wouldn't keep the preview as wide as a phone, and
  **relative_time** follows the real clock, where the slider needs a count of whole days.
