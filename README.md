# Marquee

Marquee builds the page behind a "link in my profile", for someone whose old videos keep being
watched. Its blocks appear, expire and replace one another on time, and an episode can always be
found by its number. It runs in the browser, with no server.

It's written in Stet, whose pages are experimental. It has only been tried in Chromium.

## Using it

1. It opens with a sample. Drag the slider, or press Play, and the phone shows what followers will
   see at that moment. Choose **start your own page** when you're ready.
2. Add links, countdowns, announcements and episodes. Each can have a start, an end, a priority and
   a block that it replaces. Drag the rows to set the page order.
3. Look under **Gaps** for the times when a top spot is open, no episode is current, or a
   replacement starts late. Each has a button that begins the fix.
4. **Export** gives one HTML file to put on any host. It follows each visitor's clock, and adding
   `#12` to its address looks up episode 12. Export again after you change anything.

Your page is saved in this browser only. **Page** saves and opens backups.

## The rules

These come from the brief.

- No block shows before its start, or stays featured at its end time.
- The top spots go to the active blocks with the highest priority, and page order settles a tie.
- An episode keeps its number forever. Once it has ended, it's in the archive.

Where the brief is silent, I decided as follows.

- Active blocks that miss the top spots are listed below them, in page order. A new block goes at
  the top of that order.
- If a replacement has a start, the block that it replaces leaves then at the latest. If it has
  none, it waits for that block to leave. It competes by its own priority.
- In the form for a new episode, Replaces follows Starts and Number until you choose something there
  yourself, even Nothing. It names the highest-numbered episode that's active at that start and has
  a lower number, or else Nothing. With Starts empty, it goes by the previewed time, or by now if
  that's later. While Number isn't a whole number from 1 to 999,999, every active episode counts.
  Save keeps what Replaces shows, and it follows nothing after that.
- Removing a block leaves the others' times as they were. There are two exceptions: a countdown that
  it cut short runs to its end again, and a block that it kept from ever showing may now show.
- Removing a block never takes another episode off the page. An episode that waits until after its
  own end goes straight to the archive. If a removal would put that off, it's given a start one
  minute before its end in place of its Replaces, and so it's in the archive from its end.
- An episode's number is chosen once. An episode can be withdrawn and put back, but its number
  never goes to another, even after Undo or opening an older backup. While it's withdrawn, visitors
  can't find it. Starting a new page, opening the sample or opening a different page replaces all of
  that record. It asks first if there's any work to lose, and is refused if another tab has changed
  the page meanwhile.
- Dates are typed in your time zone, and take effect at the same instant for every visitor.
- The export holds blocks that haven't started. They're hidden but not secret, and a visitor whose
  clock is wrong sees the page for the wrong time.

## What's proved, and what's only tested

The claims are in site/src/rules/. These are proved for every page and every moment.

- Nothing is in any part of the page before its start, or among the top spots or the list below at
  or after its end. Every active block is in just one of those two (schedule.stet).
- The top spots hold the best active blocks in order, by priority and then page order. None is open
  while a block is listed below (schedule.stet).
- The archive has exactly the episodes that have started and ended. So the passing of time never
  takes an episode off the page (schedule.stet).
- A block and its replacement are never active together, and one that waits can take over at the
  very moment (runs.stet).
- No change to a page's blocks alters an episode's number or gives it to another. A new block with a
  free number is accepted, and so is an edit that keeps the number (stack.stet). That every button
  goes through those changes is only tested.
- The episode that's suggested under Replaces is the one that the rule above names, and a suggestion
  never overrides a choice. Adding an episode with it never cuts short one with a higher number. If
  episodes were current one at a time, they still are after adding one with a higher number than
  theirs and a start that's no earlier, provided that they all have starts (succession.stet). That
  the form notices a choice, supplies the right time for an empty start, and shows and saves the
  suggestion is only tested.
- The search for gaps reports open top spots at just the moments when there are some (gaps.stet).
- The timetable that's made for the export has each block in each part of the page at just the
  moments that the rules do, from 1970 to 9999 (timetable.stet).

The rest is only tested.

- The order of the list below, of the archive and of the timetable is compared with a plain model,
  on generated pages. So is which priority beats which. Generated pages also test that removing a
  block leaves the others' times alone.
- Example tests cover how many spots a gap has, the other two kinds of gap, the form, and escaping.
- Page tests read back what the builder draws, and try its main uses, including two tabs at once.
- A new episode's Replaces is tried in the form itself, on drawn pages and entries. A script picks
  the option that it already shows, with real keys, and checks that this counts as a choice.
- The exported page's script is JavaScript, which only compares the clock with the timetable. A test
  opens the file in Chromium, and checks it at each of the sample's changes and a millisecond
  before. Another tries a page of 1,100 episodes.

## Working on it

    stet run --watch                 # serves it at http://127.0.0.1:8080
    stet prove --thorough
    stet test --thorough --scripts   # needs Node 22.15 or later, and Chromium
    stet release                     # writes the site to site/dist

In site/src/, rules/ has plain functions with no page in them. store.stet, playhead.stet and
editing.stet hold the state, and standalone.stet writes the export, with the files in exported/.
Most of the rest are views.

It uses Stet's look, icons, sortable, data_table, undo, uploads, dialog, menus, tabs, toasts,
tooltips, shortcuts and zoomable's cropper. I left these parts out.

- **combobox,** for "Replaces". A plain select can't be left half typed, and it opens a phone's own
  picker.
- **range_slider** has two thumbs, and the time slider needs one.
- **panes,** since the preview has to stay as wide as a phone.
- **avatar,** since the portrait has to look the same in the export, which has none of Stet's code.
- **relative_time** follows the real clock, where the slider needs a count of whole days.
