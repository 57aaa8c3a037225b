# Reviews

Bugs 1 to 4 below have since been fixed, and so has the first review's point about Extend it
featuring an old episode. The owner has left the other points as they are for now.

## 9 January 2027, at f0ee65a

I drove the built site and its export in Chromium. Unless an entry says otherwise, it's 1 March 2027,
9:00, in New York. I didn't try a real phone, another browser or the photo cropper.

- **The proved rules.** On 27 drawn pages, after edits, removals and Undo, the preview and the export
  agreed with my own model about the three lists and the search, at drawn dates and a minute before.
  No change took another episode off the page.
- **Search.** Over 40 odd searches, with markup, accents, other scripts and invisible characters, gave
  the same answer in both. A number never gave another episode.
- **Input.** Pastes with stray quotes, odd addresses and changes of the clocks; half-typed dates;
  Escape pressed repeatedly; damaged backups; previews in 1970 and 9999.
- **Storage.** Two tabs, a frozen tab, Back, full storage and a killed browser.
- **Size.** With 2,000 episodes, past or future, no step took more than about two seconds, and a key
  in the search box took under 40 ms. Only 2,000 that are all current at once were slow, and took
  16 seconds to export.

### Bugs

**1. Export opens with its warning of withdrawn episodes out of sight.**

- **Input.** On a new page, paste `Number,Title` and the rows `1,Soup 1` to `300,Soup 300`. Choose
  Archive them, and save. Withdraw #299, and press Export.
- **Right answer.** She sees "1 episode is withdrawn, so visitors can’t find it" before she downloads.
  README.md says that Export warns of this, and she asked for it so as not to publish such a page
  without knowing. Address is optional in a paste, and she has 300 old videos.
- **What it did.** The dialog opens scrolled to its end, with the focus on Download. At 1280 by 800,
  it shows only "“#13 Soup 13” has no web address yet" down to #1, and the buttons. The warnings of
  the withdrawn episode and of a gap are above 299 such lines, nearly 20,000 px up on a phone. Twelve
  episodes with no address are enough to hide the first, at 1280 by 800 and at 390 by 750.

### For the owner to decide

I saw each of these, but don't count them as bugs. Those that could hurt most come first.

1. **Two quote marks can swallow pasted rows.** Paste these, with tabs between the cells and ditto
   marks under Notes. It says "3 rows: 3 new", and #3 is never added or mentioned. That's how a cell
   with a line break is quoted too, but here the column is ignored, so nothing shows it.

       Number  Title  Notes
       1       Soup   vegan
       2       Rice   "
       3       Pie    "
       4       Buns

2. **Extend it can feature an old episode again.** #50 Noodles runs from 22 February to 5 March.
   Paste #3 Tacos, starting 2026-05-08, with #51 Stew, starting 2027-03-08 18:00. Stew replaces Tacos,
   and Gaps says that Tacos leaves before Stew starts, as README.md warns. Press Extend it and save,
   and last year's Tacos takes the first top spot, above Noodles.
3. **A title that's only digits can't be found by typing it.** With #13 called "1984", `1984` says
   that there's no episode with that number. The ticket asks for that. Nor do `episode 12` and `# 12`
   find #12, though its tile says "Episode 12".
4. **Some letters and quotes that a visitor would type plainly have to match.** `oeufs` doesn't find
   "Œufs", and `'n'` doesn't find "Rock ‘n’ roll". `ωδη` doesn't find "ᾠδή", since the mark under its
   first letter counts as an ι.
5. **Before any episode is out, a visitor gets no answer.** If #12 is the only one and starts on
   8 March, the export at `#12` has no search box, and doesn't say that nothing was found.
6. **Extend it can do nothing,** as README.md warns. A ends on 20 March. B replaces it on 5 March,
   but never shows, since C replaces B on the 4th. D replaces A on the 15th. After Extend it and
   Save, the same gap is listed.
7. **A crash soon after storage was full can lose saved work, with no warning.** I saved the link A,
   filled the site's storage to the last byte from outside the builder, waited seven seconds and
   freed it. Then I saved D, and killed Chromium four seconds later. It came back with only A.
   Nothing was lost in any crash where storage hadn't been filled.

## 9 January 2027, a second review, at c8e4c8c

The code is as it was for the review above, so its bug is still open. I looked where that one didn't,
with the built site and its export in Chromium. It's 1 March 2027, 9:00, in New York, and the page is
the sample, unless an entry says otherwise. "A phone" is Chromium's imitation of one, at 390 by 750.
I didn't try a real phone or another browser.

- **The proved rules.** On 40 drawn pages, all 174 gaps agreed with my own model, and so did the top
  spots at each stop of Next change. Going back to a backup, forward again and Undo lost nothing.
- **The photo.** Turned, huge, tiny, very wide, cut short and misnamed pictures. A crop came through
  Undo, a reload, a backup and the export.
- **Input.** Over 40 odd addresses, 16 odd numbers, quoted titles in a paste, markup in the profile,
  joined emoji and composed text. Six other languages and time zones.
- **Hands.** Double clicks, Undo's keys inside dialogs, moving rows by mouse and by keys, touch, long
  words at 320 px, and a browser that refuses storage.
- **The export.** Left open as a countdown ends, at the `#301` that it hands over to; Back from a
  match; and no scripts.
- **Size.** With 2,000 episodes, typing, Play and Undo kept up. With 6,000, Export took six seconds.

### Bugs

**2. The warning that a change wasn't stored can be out of sight, and the change is then lost.**

- **Input.** Block sites from saving data in Chromium's settings, and open the builder on a phone.
  Scroll down to "What’s in my kitchen", change its title, save, and reload.
- **Right answer.** She sees the warning to save a backup, which README.md promises. It's all that
  stands between her and losing the work.
- **What it did.** The form closes and the row has its new title, as after any save. The warning is
  540 px above the top of the screen. The reload asks nothing, and the old title is back. It's the
  same when storage is full, and on a desktop: with 20 more episodes to come, at 1280 by 800, the
  warning was 800 px above the screen. For that I filled the storage from outside the builder.

**3. On a phone, scrolling the list of blocks changes the previewed time, and so a new block's start.**

- **Input.** Put a finger on the strip under "Supper club pop-up", at 270 across and 521 down, and
  swipe straight up to scroll. Add a link with only a title and an address. Save, and export.
- **Right answer.** Scrolling only scrolls. The preview stays at "Right now", so the link has no
  start and is on the page at once.
- **What it did.** The list scrolls, and the preview jumps to 16 March, 7:00. The new link's Starts is
  filled in with that, so unless she notices, visitors don't get the link for 15 days. It happened at
  each speed of swipe that I tried, and the strips are a third of the list's height.

**4. On a small screen, Save seems to do nothing after another tab's change, and a second press
overrides that change.**

- **Input.** Choose other colors under Profile, so that the sample is saved. On a phone, open #41 and
  change its title. In another tab, withdraw #41. Press Save in the first tab, and then again.
- **Right answer.** After the first press, she sees "Another tab has taken this block off the page.
  Save again to put it back." README.md has her press twice so that she can check, and at 1280 by 800
  she does see it.
- **What it did.** The form stays open with no message in sight, since that's about 190 px below the
  top of the buttons, in the part that has to be scrolled to. The second press puts the withdrawn
  episode back in a top spot, with no message. It's hidden at 390 by 844 too, and in a laptop's
  window of 1366 by 650.

### For the owner to decide

I saw each of these, but don't count them as bugs. Those that could hurt most come first.

1. **Replacing a countdown can give away its launch,** as README.md warns. Add the announcement "Book
   delayed", starting now and replacing "My cookbook is coming". "Order the cookbook" takes the first
   top spot nine days early, above that announcement. Neither the form nor Save mentions it.
2. **Two devices can't share a page once both have used a number.** Open one backup in two browsers,
   and add #44 Tacos in each. The second then refuses the first one's backup, even after Undo. The
   message doesn't say that she can start a new page and open the backup there.
3. **On a phone, a new link's form hides Replaces and its forecast** until she scrolls it, while Save
   is always in sight. The forecast is where the form says that a block would never show.
4. **On a phone, a message covers Save and Cancel.** Withdraw an episode and open another. For about
   six seconds, a press on Save lands on the message.
5. **Two pasted episodes with the same date leave a lasting warning.** Paste #1 and #2, both starting
   2026-05-01. Both can be found, but Export says that #1 "never gets its turn", and Blocks doesn't
   put it away as finished.
