# Reviews

Three of the bugs below are still open: the first review's 3 (a tab doesn't always say that its design was replaced) and 4 (a refusal stays after a good entry), and the second's 3 (two links that open at the same moment). README.md has the questions that the owner has since settled.

## 2027-01-08, after short covers (675e72c)

Four bugs, and none in the measurements themselves.

### What was tried

All of it was on the built page, in Chromium.

- 2,500 random designs, in every style, cross fold and unit, up to each limit. The sum, mirrored folds, tucks, strip, folded size, printer's note, smallest envelope and flyers' weight matched a separate calculation. So did both templates' folds, for 700 of them.
- Every style and cross fold with short covers up to 25.4 mm. The end view shows the strip, the model stays in its frame, and the faces' figures don't collide on A4, A5 or Letter. A phone's screen and the print styles were looked at once each.
- About 30 odd entries for Short cover, a dozen links (cut short, out of range, with extra parts), saves that were cut short, two tabs, 300 earlier designs, and full storage.

### Bugs, worst first

**1. A click on "Copy for your printer" can be lost, which leaves the old measurements on the clipboard.**
- Input: on a fresh page, choose Zigzag and 7 panels, and click Copy for your printer. Type 10 in Short cover. Without pressing Enter, click Copy for your printer again with the mouse.
- Right answer: the new note, with "Folded: 43.86 × 210 mm" and the short cover. README.md says that a length is taken when you leave its field, and that's what happens when the entry brings up no warning.
- What it did: the page showed the new figures and a warning about folding machines, and the button moved down 60 px in mid-click. Nothing was copied, and the only sign was that "Measurements copied." didn't appear. The clipboard still had "Folded: 42.43 × 210 mm", with no short cover, ready to paste to the printer.
- Seen at 1366 × 768, 1400 × 1000 and 1920 × 1080, with the button held for 80 ms. Likewise, typing 250 in Weight and clicking Outside template downloads nothing. A click is also lost when a refusal goes away: enter 26 in Short cover, type 10 and click Turn, and the sheet isn't turned.

**2. When the browser's storage is full, Start over or a link erases the saved design.**
- Input: choose Half, and enter a short cover of 10 and a width of 301. Fill the rest of the site's local storage, as another page at the same address could. Click Start over, or open a link to a 400 mm sheet. Reload.
- Right answer: the 301 mm design is under Earlier designs, as README.md says, or else is still the saved one.
- What it did: it said "Your changes couldn't be saved on this device", which sounds as if the old design is safe. But the replacement was saved. After the reload, there was no Earlier designs menu, and the 301 mm design was nowhere in storage.

**3. A tab doesn't always say that another has replaced its design.**
- Input: click Half, Start over, and Half again. In a second tab, open a link to a 400 mm sheet. Or open a link that differs from your design in one field, change that field back, and then open the second tab.
- Right answer: the first tab says "Another tab opened a different design…", as README.md has it under "One design at a time".
- What it did: the first tab changed to 134 + 134 + 132 = 400 mm with no notice. A further link did bring the notice.

**4. A refusal stays after a good entry.**
- Input: enter 10 in Short cover, then 26, and then 10 again.
- Right answer: 10 is in range, so the refusal goes.
- What it did: "Can't use “26”. Enter 0 to 25.4 mm." stayed under the 10, even after leaving the field.

### For the owner to decide

- **Should a double parallel with a short cover get a warning?** This is README.md's open question. A4 with 10 mm gives 72.5, 82.5, 71 and 71, so after the first fold, the two remaining creases are 11.5 mm apart. The page still says "Folded in half, and in half again". Neither it nor the printer's note says that those creases have to be made separately.
- **Is that rule worth a larger envelope?** An A4 roll of three with 12 mm gives 95.5, 107.5 and 94, and needs a C6/5. If C only had to clear the spine, B would be 103.5, which a DL takes.
- **Should the printout say that the cover is meant to be short?** Only the copied note does. Printed, a Half with 10 mm has the right figures, but says "One fold down the middle", and never mentions the short cover. Someone who's handed it may fold it flush.
- **Should a cross fold have an allowance or a warning?** Halved first, an upright A3 roll has A1 inside A2, and both are 100 mm wide. Halved last, an A3 zigzag of 8 on 0.18 mm paper bends eight layers at once into equal rows, 2.88 mm thick. Neither gets a warning, though real paper would creep out at the edges.
- **Should Earlier designs name the short cover?** A Half with 10 mm and one with 20 mm are both listed as "Half fold, 2 panels, 297 × 210 mm, 150 gsm".

## 2027-01-08, a second look (0748be5)

Three more bugs: two in the printout, and one in saving. None is in the figures. The code hasn't changed since the review above, and its four bugs weren't tried again.

### What was tried

All of it was on the released page, in Chromium 156, and on what the review above left out.

- 15 printouts, as PDFs with real page breaks: on A4 and Letter, upright and sideways, with three sizes of margin, and in dark mode.
- 1,489 letters, in envelopes on and just past each carrier's size limits. Every band matched a separate calculation from the page's own tables, which are still unchecked against the carriers'.
- 600 random clicks and entries in one tab, with Start over and Earlier designs among them. At every second step, its figures, fields and drawings matched a fresh load of the same design.
- Back after another tab's change, links opened together, blocked storage, swiping over a face, 21 odd entries outside Short cover, the drawings at the sheet's limits, and three templates opened as pictures.

### Bugs, worst first

**1. In the printout, the table is printed on top of the inside face.**
- Input: open a fresh page, change nothing, and print it on upright A4 with the default margins.
- Right answer: the inside face, and then its legend, the table and the sum, each readable, as they are on the screen.
- What it did: on page 3, the table covers the middle of the face, hiding the panels' letters. The face in turn hides the legend, which is the printout's only key to valleys and mountains, and the sentence that says positions are measured from the trimmed edge.
- With A3, Roll, 3 panels and Halve first, the table hides the inside's whole bottom row and its cross crease. The face hides "Upside down on the outside: …".
- The overlap also shows on Letter paper, with 0.75 in margins, and for a Half or a US Letter sheet. The fresh page prints properly sideways, or with no margins.
- An A3 zigzag of 8, halved first and in inches, has no overlap on the face, but the sum and the sentence about the trimmed edge are missing after its table.

**2. A tall sheet with no cross fold prints across several pages.**
- Input: on a fresh page, choose US Legal and click Turn. Print it on upright Letter.
- Right answer: each face whole on a page, with its caption and its fold positions.
- What it did: eight pages. Page 2 has only "Both faces", and page 3 only the outside's caption. The outside face is cut across pages 4 and 5, so its fold positions are on a different page from its widths. The table comes next, and then the inside face, which is cut in two as well.
- A turned A4 printed sideways also has those two nearly empty pages, and then the table on top of both faces.

**3. Of two links that open at the same moment, one design is lost.**
- Input: with a 301 mm design saved, open a link to a 400 mm sheet and a link to a 420 mm one in two tabs at once, as "Open all" on a folder of bookmarks would.
- Right answer: one link's design shows, and the other two designs are under Earlier designs. README.md says that a design that's replaced by a link is kept there.
- What it did: the saved design was 420 mm, and the only earlier one was 301 mm. The 400 mm design was nowhere in storage, and its tab's address no longer had it, so it takes the original link to get it back.
- A link's design was lost in 6 of 6 tries with no gap between the tabs, 5 of 6 at 20 ms, and none of 24 at 50 ms or more. So clicking links one by one is safe. The 301 mm design was kept in all 24 further tries, with 2, 3 or 5 links at once.

### For the owner to decide

- **Should "Smallest that fits" pass over an envelope that the carrier won't take, or charges more for?** An A5 Half, halved last, gets a C7. USPS then says that it's outside the sizes of a letter, and Deutsche Post calls it a Großbrief. In a C6, it's a 1 oz Letter or a Standardbrief, and nothing says that a larger envelope would help.
- **Should the faces and templates mark the strip that shows beside a short cover?** It's meant to carry the phone number, but nothing says where it is on the flat sheet. In an A4 roll of three with 10 mm, it's the last 10 mm of the outside's C, which is only labeled "Tucks in". Half of that is outside the safe area.
- **Should the templates tell valleys from mountains as the faces do?** Both are still the same thin blue there, and the file has no key to its dashes.
- **Should the printout name the paper?** The allowance and the weight depend on it, but only the copied note gives its gsm and its thickness.
