# Reviews

## 2027-01-09, at 77bdfab

Two bugs, both with two tabs open. Each was seen in the built page in Chromium, starting from the sample village.

### 1. Undo in a tab that couldn't save destroys another tab's saved work

**Input.**
1. In tab A, confirm Lily Marsh for the school's no. 14. Fill the rest of the site's storage, and open tab B.
2. In A, suggest Bertie Lamb for no. 8, from Joan Pryce. A warns that it couldn't save.
3. In B, erase Peter Hale's suggestions, and reject Doris Tanner for no. 10 with the reason "Not born yet". Both are saved, since the erasing made room.
4. In A, press Undo.

In a page test, `set_storage_full(true)` for just A's change does the same, with any change in B.

**Right answer.** B's erasure and rejection stay. README.md says "If another tab saves meanwhile, its work is kept, and this tab's stays unsaved", and that another tab's change clears Undo. SPEC.md says that rejected suggestions keep their source and reason.

**What it did.** A saved its older album over B's, and its warning went. The rejection and its reason are gone from both tabs and from storage, and Peter Hale has his 4 suggestions again, also after a reload. Neither tab says anything, and B's Undo is disabled. Redo in A doesn't bring B's work back. A Replace in place of step 4 loses it for good too: its Undo gives A's album, without B's work.

### 2. Replace goes ahead after another tab has changed the album

**Input.** In tab A, press Your album, Download a backup and Start empty. While the question is open, suggest Bertie Lamb for the school's no. 8 in tab B, from Mary Cobb. Press Replace in A. Open a backup does the same as Start empty.

**Right answer.** The yes is refused in a sentence, as the other questions' are. README.md says "a yes is refused if another tab has changed anything since the question was asked". It exempts Replace from some proofs, but not from that rule.

**What it did.** Both tabs show the empty album, with no message. B's suggestion isn't in the backup that the question told her to take, and B's Undo is disabled. Only A's Undo brings it back, until A is closed or reloaded, or B changes anything.

### For the owner to decide

Each of these was tried. All but the second and third are in README.md already.

- **Should erasing a source take its rejected suggestions too?** After Alan Reeve's are erased, the meeting sheet still says "from Alan Reeve". If his Doris Tanner was rejected first, the panel still quotes him: "She has the Tanner look". A villager who asks not to be quoted can't be fully removed. The brief says that rejections keep their source.
- **Should Confirm rest on everyone who is shown on the card?** Take back Ada Finch on the wedding's no. 9, and confirm her on the school's no. 4, which is linked to it. The card shows The parish magazine and Joan Pryce, both certain, above "Confirmed", but only the first is confirmed. Erasing the magazine's suggestion makes Ada "possibly" again, and the single Erase does that without a word. Confirming on no. 9 would have kept her. Nothing on the page shows whose word a name rests on.
- **Should questions tell apart two pictures with one title?** Give the wedding the school's title, as two years' school pictures might have. The question about The parish magazine then lists nos. 4, 7, 8 and 9 all "in “Ashby village school”", with no year.
- **Should the form forget an erased source?** Record a suggestion from Peter Hale, and erase his. The next form still starts with "Peter Hale", so a new name is easily put down to him.
- **Should a tab that couldn't save say when it's been overtaken?** Once another tab has saved, this one's changes stay unsaved even when there's room again. Its warning doesn't mention the other tab, and the backup that it offers is of this tab's album alone.
- **Should a rejection keep the name that was rejected?** Change Nellie Cobb's main name to Nora Cobb, and the sheet reads "No. 11 as Nora Cobb, from Alan Reeve", a name that he never offered.
- **Is it acceptable that a killed browser loses the latest changes?** A confirmation made a second before Chromium was killed was gone afterward, with no notice.
- **Should the page warn of near spellings?** Sydney Cobb can be confirmed as the school's no. 8, beside Sidney Cobb as no. 9.
- **Should an album that has lost a year be noticed?** With Tom Hale's death taken out of the saved album, it opens with no warning, and he can be confirmed in 1926.

### What else was tried, and held

- 4,500 random presses and form entries, with odd names and sources. After each, a separate check found nobody confirmed twice or outside their lifetime, no rejection lost except by Undo or Redo, captions numbered for every box, and the sources' totals right.
- Backups that were cut short, empty, doubled, nested or had an id twice were turned away. One with a byte order mark, and the same file twice, were accepted.
- Double clicks on Erase, on Confirm, and on a source's button where "Yes, erase" opens under the pointer. Shortcuts while a dialog is open, boxing while zoomed, and the sheet's print layout.
- Searching with accents, curly apostrophes and dashes, and the order of such sources.
- Albums of 30 pictures of 48 figures, and 100 of 30. In the larger, opening took 2 seconds, a change about 1, and the meeting sheet under 3.

Not tried: other browsers, and a tab that still has an older version of the page.
