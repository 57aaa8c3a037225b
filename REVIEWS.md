# Reviews

## 9 January 2027, at f0ee65a

I drove the built site and its export in Chromium. Unless an entry says otherwise, it's 1 March 2027,
9:00, in New York. I didn't try a real phone, another browser or the photo cropper.

- **The proved rules.** On 27 drawn pages, after edits, removals and Undo, the preview and the export
  agreed with my own model about the three lists and the search, at drawn dates and a minute before.
  No change took another episode off the page.
- **Search.** Over 40 odd searches, with markup, accents, other scripts and invisible characters, gave
  the same answer in both. A number never gave another episode.
- **Input.** Pastes with stray quotes, odd addresses and changes of the clocks; half-typed dates;
  Escape pressed repeatedly; damaged backups; previews in 1970 and 9999.
- **Storage.** Two tabs, a frozen tab, Back, full storage and a killed browser.
- **Size.** With 2,000 episodes, past or future, no step took more than about two seconds, and a key
  in the search box took under 40 ms. Only 2,000 that are all current at once were slow, and took
  16 seconds to export.

### Bugs

**1. Export opens with its warning of withdrawn episodes out of sight.**

- **Input.** On a new page, paste `Number,Title` and the rows `1,Soup 1` to `300,Soup 300`. Choose
  Archive them, and save. Withdraw #299, and press Export.
- **Right answer.** She sees "1 episode is withdrawn, so visitors can’t find it" before she downloads.
  README.md says that Export warns of this, and she asked for it so as not to publish such a page
  without knowing. Address is optional in a paste, and she has 300 old videos.
- **What it did.** The dialog opens scrolled to its end, with the focus on Download. At 1280 by 800,
  it shows only "“#13 Soup 13” has no web address yet" down to #1, and the buttons. The warnings of
  the withdrawn episode and of a gap are above 299 such lines, nearly 20,000 px up on a phone. Twelve
  episodes with no address are enough to hide the first, at 1280 by 800 and at 390 by 750.

### For the owner to decide

I saw each of these, but don't count them as bugs. Those that could hurt most come first.

1. **Two quote marks can swallow pasted rows.** Paste these, with tabs between the cells and ditto
   marks under Notes. It says "3 rows: 3 new", and #3 is never added or mentioned. That's how a cell
   with a line break is quoted too, but here the column is ignored, so nothing shows it.

       Number  Title  Notes
       1       Soup   vegan
       2       Rice   "
       3       Pie    "
       4       Buns

2. **Extend it can feature an old episode again.** #50 Noodles runs from 22 February to 5 March.
   Paste #3 Tacos, starting 2026-05-08, with #51 Stew, starting 2027-03-08 18:00. Stew replaces Tacos,
   and Gaps says that Tacos leaves before Stew starts, as README.md warns. Press Extend it and save,
   and last year's Tacos takes the first top spot, above Noodles.
3. **A title that's only digits can't be found by typing it.** With #13 called "1984", `1984` says
   that there's no episode with that number. The ticket asks for that. Nor do `episode 12` and `# 12`
   find #12, though its tile says "Episode 12".
4. **Some letters and quotes that a visitor would type plainly have to match.** `oeufs` doesn't find
   "Œufs", and `'n'` doesn't find "Rock ‘n’ roll". `ωδη` doesn't find "ᾠδή", since the mark under its
   first letter counts as an ι.
5. **Before any episode is out, a visitor gets no answer.** If #12 is the only one and starts on
   8 March, the export at `#12` has no search box, and doesn't say that nothing was found.
6. **Extend it can do nothing,** as README.md warns. A ends on 20 March. B replaces it on 5 March,
   but never shows, since C replaces B on the 4th. D replaces A on the 15th. After Extend it and
   Save, the same gap is listed.
7. **A crash soon after storage was full can lose saved work, with no warning.** I saved the link A,
   filled the site's storage to the last byte from outside the builder, waited seven seconds and
   freed it. Then I saved D, and killed Chromium four seconds later. It came back with only A.
   Nothing was lost in any crash where storage hadn't been filled.
