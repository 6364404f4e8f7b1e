# Reviews

Bugs 1 to 5 below have since been fixed. The owner has left the page as it is on each question.

## 2027-01-09, at 77bdfab

Two bugs, both with two tabs open. Each was seen in the built page in Chromium, starting from the sample village.

### 1. Undo in a tab that couldn't save destroys another tab's saved work

**Input.**
1. In tab A, confirm Lily Marsh for the school's no. 14. Fill the rest of the site's storage, and open tab B.
2. In A, suggest Bertie Lamb for no. 8, from Joan Pryce. A warns that it couldn't save.
3. In B, erase Peter Hale's suggestions, and reject Doris Tanner for no. 10 with the reason "Not born yet". Both are saved, since the erasing made room.
4. In A, press Undo.

In a page test, `set_storage_full(true)` for just A's change does the same, with any change in B.

**Right answer.** B's erasure and rejection stay. README.md says "If another tab saves meanwhile, its work is kept, and this tab's stays unsaved", and that another tab's change clears Undo. SPEC.md says that rejected suggestions keep their source and reason.

**What it did.** A saved its older album over B's, and its warning went. The rejection and its reason are gone from both tabs and from storage, and Peter Hale has his 4 suggestions again, also after a reload. Neither tab says anything, and B's Undo is disabled. Redo in A doesn't bring B's work back. A Replace in place of step 4 loses it for good too: its Undo gives A's album, without B's work.

### 2. Replace goes ahead after another tab has changed the album

**Input.** In tab A, press Your album, Download a backup and Start empty. While the question is open, suggest Bertie Lamb for the school's no. 8 in tab B, from Mary Cobb. Press Replace in A. Open a backup does the same as Start empty.

**Right answer.** The yes is refused in a sentence, as the other questions' are. README.md says "a yes is refused if another tab has changed anything since the question was asked". It exempts Replace from some proofs, but not from that rule.

**What it did.** Both tabs show the empty album, with no message. B's suggestion isn't in the backup that the question told her to take, and B's Undo is disabled. Only A's Undo brings it back, until A is closed or reloaded, or B changes anything.

### For the owner to decide

Each of these was tried. All but the second and third are in README.md already.

- **Should erasing a source take its rejected suggestions too?** After Alan Reeve's are erased, the meeting sheet still says "from Alan Reeve". If his Doris Tanner was rejected first, the panel still quotes him: "She has the Tanner look". A villager who asks not to be quoted can't be fully removed. The brief says that rejections keep their source.
- **Should Confirm rest on everyone who is shown on the card?** Take back Ada Finch on the wedding's no. 9, and confirm her on the school's no. 4, which is linked to it. The card shows The parish magazine and Joan Pryce, both certain, above "Confirmed", but only the first is confirmed. Erasing the magazine's suggestion makes Ada "possibly" again, and the single Erase does that without a word. Confirming on no. 9 would have kept her. Nothing on the page shows whose word a name rests on.
- **Should questions tell apart two pictures with one title?** Give the wedding the school's title, as two years' school pictures might have. The question about The parish magazine then lists nos. 4, 7, 8 and 9 all "in “Ashby village school”", with no year.
- **Should the form forget an erased source?** Record a suggestion from Peter Hale, and erase his. The next form still starts with "Peter Hale", so a new name is easily put down to him.
- **Should a tab that couldn't save say when it's been overtaken?** Once another tab has saved, this one's changes stay unsaved even when there's room again. Its warning doesn't mention the other tab, and the backup that it offers is of this tab's album alone.
- **Should a rejection keep the name that was rejected?** Change Nellie Cobb's main name to Nora Cobb, and the sheet reads "No. 11 as Nora Cobb, from Alan Reeve", a name that he never offered.
- **Is it acceptable that a killed browser loses the latest changes?** A confirmation made a second before Chromium was killed was gone afterward, with no notice.
- **Should the page warn of near spellings?** Sydney Cobb can be confirmed as the school's no. 8, beside Sidney Cobb as no. 9.
- **Should an album that has lost a year be noticed?** With Tom Hale's death taken out of the saved album, it opens with no warning, and he can be confirmed in 1926.

### What else was tried, and held

- 4,500 random presses and form entries, with odd names and sources. After each, a separate check found nobody confirmed twice or outside their lifetime, no rejection lost except by Undo or Redo, captions numbered for every box, and the sources' totals right.
- Backups that were cut short, empty, doubled, nested or had an id twice were turned away. One with a byte order mark, and the same file twice, were accepted.
- Double clicks on Erase, on Confirm, and on a source's button where "Yes, erase" opens under the pointer. Shortcuts while a dialog is open, boxing while zoomed, and the sheet's print layout.
- Searching with accents, curly apostrophes and dashes, and the order of such sources.
- Albums of 30 pictures of 48 figures, and 100 of 30. In the larger, opening took 2 seconds, a change about 1, and the meeting sheet under 3.

Not tried: other browsers, and a tab that still has an older version of the page.

## 2027-01-09, second review, at 400dd9d

Three more bugs, all to do with drawing boxes. Each was seen in the released page in Chromium, starting from the sample village. The code hasn't changed since that review, so its two bugs are still open, and are worse than these.

### 3. A pinch while boxing moves a named box, and saves it

**Input.** On a touch screen (emulated, 390 × 800), open the school and press Box figures. Put one finger on no. 9, Sidney Cobb, and another beside it. Spread them to zoom in, so that the first goes about 30 pixels left and 40 up.

**Right answer.** The picture zooms, as it does for the same pinch when she isn't boxing, or else nothing happens. A pinch isn't a drag, and a face is under 30 pixels wide there, so she needs to zoom in to box one.

**What it did.** It didn't zoom. Sidney's box went with the first finger, off his face, and was saved with no message. The caption reads "Back row, left to right: (1) Josiah Wren; (2) Sidney Cobb; (3) Edith Finch", also after a reload. A pinch that starts outside any box adds a box instead. Undo takes either back, if she notices before she leaves.

### 4. A double click on a dialog's button adds a box to the picture behind it

**Input.** In a window of 1400 × 950, open The infants' class, which starts in boxing. Press Title and date, and double-click Remove picture.

**Right answer.** That picture goes, and no other changes. The page then says "Undo brings it all back", so one Undo should.

**What it did.** The page went on to the school picture, still in boxing, and the second click saved a new box there, round a girl's boots. The school's caption ends "Front row, left to right: (17) unknown.", and its real front row is now the "2nd row", also after a reload. One Undo removes just that box, and the infants' class is still gone.

Removing a newly added picture did the same at 1280 × 720, 1366 × 650 and 1920 × 970. A double click on Save or Cancel in that dialog (1366 × 650), or on Add picture (1536 × 730), also adds a box.

### 5. A box round a whole figure in the front row loses its number

**Input.** Open The infants' class. Drag round each child in the front row, from above the head to just below the feet, or to the picture's edge. Open the meeting sheet.

**Right answer.** Each box's number can be read. SPEC.md has the volunteer box each figure, README.md speaks of "boxes of any size", and the questions know a figure only by its number.

**What it did.** The numbers are cut off by the picture's bottom edge, on screen and in the print layout. A box that ends 10 units above the edge shows the top half of its number, and one that reaches it shows none. The sheet asks "Who are nos. 1, 2, 3 and 4?", beside a picture in which 3 and 4 have no numbers.

### For the owner to decide

Each of these was tried. The third and the last are in README.md already.

- **Should a rejection stay with the figure that it was made on?** On the school's no. 7, reject Walter Pryce with the reason "Walter was away that year", and then unlink it. The rejection leaves no. 7, and is listed only in the harvest and the wedding. Walter can then be suggested and confirmed for no. 7 with no question.
- **Should a click on a box's number choose it while boxing?** It does at other times. While boxing, a click on the number 2 in the school adds a box on Edith Finch's collar, and renumbers the 14 figures after her.
- **Should there be a way to drop a mistaken box that holds a rejection?** Box nobody, suggest a name, reject it and reload. The box can never be removed, so the caption and "Who are nos. …?" list it for good.
- **Should rows be named by the picture, or by the boxes?** With none of the school's front row boxed, the caption calls its middle row "Front row", which sends a reader to the wrong children.
- **Should a chosen row outlast a move to another face?** Put the school's no. 8 in the back row, and drag its box to an unboxed child in the front row. The caption still has it in the back row, until "Sort by its box" is pressed.
- **Should the arrows move the box that's chosen?** While boxing with the keyboard on no. 2, press N and then Down. The panel had gone on to no. 3, but no. 2 is the one that moves.
- **Should the page doubt a link between far-off years?** George Reeve, who has no dates, can be confirmed in linked pictures from 1790 and 1912. The sheet asks only when he was born.
- **Should an old tab tell her to reload?** Once a newer tab adds an other name, a tab from before other names calls the album damaged, and tells her to download and replace it. Start empty there wipes the sound album for both tabs, with no Undo.

### What else was tried, and held

- A tab that's brought back by Back, or woken after being frozen, shows the other tab's work. After Back, Undo didn't save over it.
- With storage blocked altogether, the page works and warns at the first change.
- A tab from before other names (e8c4d96) beside today's: each keeps the other's suggestions, and the old one refuses changes once there's an other name.
- Typing with a dead key in mid-name, Tab and Enter while names are on offer, Escape in a dialog's list, and shortcuts after the pressed button has gone.
- Choosing rows by the keyboard, a drag that ends outside the picture, and choosing among overlapping boxes of whole figures.
- The print layout for 4 rows of 12, and printing in dark mode.
- An album of 100 pictures from 1895 to 1954, with 3,000 figures and 750 people, most figures confirmed and linked. Opening took under 3 seconds, a change about 1, and a typed letter 0.1. Find in another picture reached every picture.

Not tried: other browsers, a real touch screen, and a screen reader.
