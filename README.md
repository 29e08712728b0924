# Folded Flyer Measurements

This page is for anyone designing a folded flyer or menu. A panel that tucks inside another has to be a little narrower, or it buckles. Given the sheet, the paper and the fold, the page works out the panel widths and fold positions for both sides, finds an envelope, and estimates the weight for postage. It runs in the browser, with no server.

## Running it

You need Stet and Node 22.15 or later, and the tests need Chromium too. Stet's pages are experimental, and this one has only been tried in Chromium.

    stet run --watch     # serves the page at http://127.0.0.1:8080
    stet test --scripts  # runs the tests and checks the printout, in about ten minutes
    stet prove           # proves the claims
    stet release         # writes the site to site/dist

## An example

Say that you want an A4 menu, folded in three, with your phone number showing beside the cover.

1. Open the page. It starts with a roll of three panels, on A4 in Silk, 150 gsm. If it shows another design, click **Start over**.
2. Type `10` in **Short cover**, and press Enter. Panels A, B and C are now 96.5, 106.5 and 94 mm wide. A is the front cover, and C tucks in.
3. Click **Fold it**, or drag the slider, to watch it fold.
4. Read the two faces. Valley folds are blue dashes, and mountain folds are orange dashes and dots. Keep text in the safe areas, and run the artwork out through the bleed, which gets trimmed off.
5. Check the envelope. A DL fits, with 3.11 mm to spare across the panels. It all weighs about 14.5 g, and goes as a Royal Mail Letter.
6. Click **Outside template (SVG)** and **Inside template (SVG)** for true-size files to lay your artwork over.
7. Click **Copy for your printer**, which copies this note.

```
Roll fold, 3 panels
Trimmed sheet: 297 × 210 mm
With 3 mm bleed: 303 × 216 mm
Folded: 106.5 × 210 mm
Paper: 150 gsm, 0.13 mm thick
Tuck allowance: at least 1.5 mm
The front cover is 10 mm short of the open edge. It’s meant to be, so don’t fold it flush.

Outside (front), from the left trimmed edge
Panels: 94 mm, 106.5 mm, 96.5 mm
Folds at: 94 mm (mountain), 200.5 mm (mountain)

Inside (back), from the left trimmed edge
Panels: 96.5 mm, 106.5 mm, 94 mm
Folds at: 96.5 mm (valley), 203 mm (valley)
```

## The rules

Most rules about the widths, the folds and the envelope are proved for every design, within the limits under "Where the proofs stop". A proved rule is followed by the names of its claims, which are in site/src/rules. Every other rule is only tested, as is all that the page shows, saves, shares and exports.

A *tick* is the last digit that the page shows, 0.01 mm or 0.0001 in. A ruler's *mark* is 0.5 mm or 1/16 in.

### Entering lengths

A length can be typed as `8.5`, `8 1/2` or `210 mm`, and is taken at Enter or when you leave the field. A click or a tap straight from a field takes the entry, and then does that control's job once, with the new figures. Choosing a standard sheet changes to the unit that it's sold in, and blank margins take that unit's usual figures.

The weight and the postage band use the sheet's and envelope's sizes as typed. The paper's thickness is always used as typed, and is shown to 0.001 mm or 0.0001 in.

- A length is taken if, and only if, it's within its field's limits. (`Design.enter`)
- The panels and the envelope's verdict use the entered sizes, allowance, bleed, safe margin and clearance to the nearest tick. (`Design.ticks`, `work_out`, `pack`)

### Panels

The styles are half, roll, zigzag, gate, double parallel and wrapped zigzag. Their folds run along the sheet's height. Those with tucks are rounded to a mark where the sheet allows, so a panel may give up a little more than the allowance. A switch turns that off.

A blank allowance is 1 mm plus three thicknesses of paper, or six if the sheet is halved first, rounded up to a mark. It's proved to be no less than that sum. (`work_out`)

- The widths add up exactly to the trimmed sheet, and each is above zero. (`Layout`, `work_out`)
- A panel that tucks inside another in its row is narrower by at least the allowance, which is never zero. (`Layout`, `work_out`)
- Panels that don't tuck in or stop short are equal, to within a tick. (`Layout`)
- A gate's flaps match, and each stops at least the allowance short of the middle. (`Layout`)
- A sheet is only refused if there's no way to keep these rules with every panel at least two ticks wide. (`divide`, `work_out`, `divides_if_possible`)
- No folded panel sticks out past the cover, except into a short cover's strip, and the piece is no wider than its widest panel. (`stays_within_cover`, `folds_to_widest`)
- A panel stops at least the allowance short of any of the style's creases that's folded around it, such as the spine, except where two rows go round a bend together. In its own row, it's also that much narrower than the two panels that meet there. (`rows_clear_creases`, `nothing_buckles`)
- The piece is no thicker than the layers that are counted for it. (`Fold.layers`, `layers_are_single`, `Folding.layers`, `rows_share_no_layer`)
- The valleys and mountains agree with the order in which the panels stack, and no two creases at the same edge cut through each other. (`folds_as_drawn`, `halves_as_drawn`, `creases_nest`, `cross_stretches_nest`)

### The two faces

The front is the outside, with the cover. Turning the sheet over from left to right shows the inside.

- The back's folds mirror the front's, and a valley on one is a mountain on the other. (`faces_mirror`, `cross_stretches_mirror`)
- Each lettered panel has its own width, and is in the mirrored place on the other face. The table and the drawings are given the same positions. (`span`, `spans`, `panels_mirror`)
- A safe area is the safe margin in from each edge of its panel, including a cross crease. (`Plan.safe_area`)
- The artwork reaches past all four trimmed edges by the bleed. (`Plan.bleed_area`)

### Cross folds

Any style can also be halved from top to bottom, so that an A3 menu goes in a DL. The default is None. **Halve first** folds the top half down, closing the inside, and then folds the doubled sheet in the style. The outside's whole top row is then upside down. **Halve last** folds the style, and then folds the top half behind, like a map. Only the back cover is then upside down.

The two rows, A1, B1… above and A2, B2… below, have the same widths, and the rules above hold in each. A cross fold has no allowance, even where one row bends inside the other. The warnings about room for text and about folding machines cover the rows' heights too. The model grows to fill its frame as it's halved first. The back cover is whatever shows on the back.

- The rows add up exactly to the trimmed height. They aren't rounded to a mark, and are equal but for an odd tick, which goes to the bottom one. (`rows_fill_sheet`)
- Where two creases cross, three of the four stretches bend one way and one the other. (`crossings_are_three_to_one`)
- The front cover is the bottom half of the style's own, and halved last, the top half is the back cover. A cover is upside down if, and only if, it's in the top row. (`covers_are_halved`)
- The piece is as tall as the bottom row, and has twice the layers. (`pack`, `Plan.folded_height`, `Folding.layers`)

### Short covers

The front cover can stop up to 25.4 mm (1 in) short of the open edge, so that a strip shows beside it. With a cross fold, A1 and A2 both do. The covers are the same panels as without it. The other panels share the rest of the sheet, and a zigzag's match B. A sheet that's too narrow gets "These panels don't fit", with the short cover among the things to reduce.

Where the panels are rounded, the strip goes up to the next mark. A half or a zigzag may add an odd tick.

The summary, which is printed too, and the printer's note both say that the cover is meant to be short, and give the real difference. With a strip, a half isn't said to fold down the middle, nor a double parallel in half and in half again. A double parallel's creases then don't line up, so both texts say to make each separately.

- A is the front cover, and is narrower than B by at least the figure as it was typed. Folded, it stops at least that far short of the open edge. (`front_cover_is_a`, `Layout`, `cover_stops_short`)
- The piece that goes in the envelope is as wide as B, which is A and the strip together. (`cover_stops_short`, `pack`)
- A panel that tucks in is narrower than both A and B by at least the allowance. (`Layout`) That can cost a larger envelope: with 12 mm, the example needs a C6/5.
- The figure is rounded up to a tick, so 10 mm shows as 0.3938 in. Rounding the panels only widens the strip, and by at most one step. (`Design.ticks`, `divide`) That a step is a mark, or a tick with rounding off, is only tested.
- A figure of 0, or a gate's, gives the same panels as a blank, with no strip. (`flush_unless_asked`) Gate hides the field.

### The envelope and postage

Clearance is the total in each direction, and not for each side. It's 3 mm or 1/8 in unless you enter another. Weights are estimates, for an envelope of 90 gsm paper, and a cross fold doesn't change the flyer's. A letter gets the cheapest domestic band that takes it, with Royal Mail, USPS or Deutsche Post, and no prices are given. Postage counts the paper pressed flat, so exactly 5 mm is a Royal Mail Letter, with no caution about springy folds.

- The envelope that's tried is the one that was chosen or typed. (`pack`)
- It passes if, and only if, there's clearance in both directions, one way round or the other, once the contents' thickness is taken off. Every panel then has that clearance. (`pack`, `try_fit`)
- That thickness counts every layer of every flyer, and only its total is rounded, upward. (`pack`, `never_understates`)
- "Smallest that fits" goes by area, among ISO envelopes for millimeters and US ones for inches. If none of those passes, it takes the smallest of the others that does, or else shows the unit's largest failing. It ignores the carrier, who may refuse that envelope as a letter, or charge more than for a larger one. (`pack`, `smallest_for`) So an A4 letter fold gets a DL in millimeters, and a US #10 in inches.
- Postage is looked up for the envelope's size, with the whole thickness and weight. Weights are never rounded down. (`never_understates`, `pack`)
- A letter that's given a band is within that band's largest size and weight. (`Carrier.band_for`)

### Saving and links

The browser keeps what you have entered, and Copy link shares it. Older saves and links still open. Every tab shows the same design, so two links can't be compared side by side, and a tab usually says so when another replaces it.

A design that's replaced by a link, by Start over or by Undo goes under Earlier designs, except as "Known limits" says. If the storage is too full for that, a saved design isn't replaced, and the page says why. A browser that has saved nothing still opens links and calculates.

- The list of earlier designs has no limit, and a design that's put in it stays in it. (`EarlierDesigns`, `EarlierDesigns.keep`) Putting it there and saving the list are only tested.

### The printout

On A4 and Letter, upright or sideways, with margins up to 0.75 in, nothing is covered or left out but the controls. A long table may break between its rows. Each face is whole on one page with its caption, however it's zoomed, so a tall one is drawn smaller. No page is blank, or has only a heading or a caption.

## Where the proofs stop

- They end at the figures, and don't cover reading a field or showing the answer.
- They work in ticks. Against figures with more digits, a clearance can be short by up to 0.015 mm, and an allowance by 0.005 mm.
- They fold ideal paper, whose creases take up no width, and describe the finished piece and not the steps that fold it.
- They take each style's layers, the tables, an envelope's paper and the usual margins as given.
- Working out the panels, with each one's tuck, layer and role, is proved never to stop with an error. Most other claims only say that an answer is right if there is one, and an overflow or index that isn't proved safe is checked as the page runs. No function is assumed.

## How the rest is tested

- Every style is folded geometrically, on every standard sheet and on generated designs, to check that it has the layers and creases that its name implies. On the standard sheets, no panel may pass through another on the way.
- Page tests compare figures with ones that were worked out by hand, and one follows the example above. They check that labels don't overlap for 16 panels on a phone, or for a 2 mm cover.
- Each carrier's limits are tried from both sides, and saving is made to fail at every step.
- test/printout.mjs has Chromium print PDFs, and reads back where everything landed. It doesn't compare the labels inside a drawing.

Clicking a drop-down list straight from a field was only tried by hand. The creases' colors and dark mode have only been looked at, and the templates haven't been opened in a design program.

## Known limits

- The postage bands, the sheet and envelope sizes, the paper thicknesses and the blank allowance are from memory, and haven't been checked against published ones. For one, a 60 × 55 mm envelope is called a Großbrief, and may be too small for one. Enter your printer's figures if you have them.
- A refusal stays if the figure in use is typed again, as with 10, 26 and 10 in Short cover.
- A tab isn't always told that another replaced its design.
- Of two links that open at the same moment, one's design may not be kept.
- After full storage has stopped a replacement, Earlier designs can list an unsaved copy until a reload.
- A link with a misspelled field opens with that field's default.
- A figure that's typed but not entered is lost on a reload.

## The code

The code is in site/src, and each file's tests are beside it.

- rules/ has the measurements, in whole numbers, with their claims.
- geometry/ has the shape of the sheet as it folds, for the model and the end views.
- export/ writes the templates and the printer's note.
- state.stet keeps the design and the earlier ones, and saving.tests tests it.
- app.stet and views/ are the page, whose tests share page_helpers.tests. The print rules are at the end of site/style.css.

It uses Stet's look, data table, zoomable frame, menus, toasts and icons. It leaves out widgets/tabs, since the two faces are meant to be compared side by side; widgets/tooltips, since every control has a label that shows; and extra/undo, since a replaced design has to outlast a reload, and any other change is to a field or two.
