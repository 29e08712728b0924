# Folded Flyer Measurements

A calculator for folded flyers and menus. It narrows the panels that tuck inside others, and gives the panel widths and fold positions for both sides of the sheet. It runs in the browser, with no server.

1. Choose a fold (half, roll, zigzag, gate, double parallel or wrapped zigzag), the number of panels, any cross fold or short cover, the sheet and the paper. Drag the slider to watch it fold.
2. Read the folds, safe text areas and bleed from the two faces, where valleys are blue dashes and mountains are orange dashes and dots. Download either face as a true-size SVG template, or copy the measurements for your printer.
3. See it end on in its envelope, with its weight and its postage band.

A length can be typed as `8.5`, `8 1/2` or `210 mm`, and is taken at Enter or when you leave the field. A click or a tap on any control, straight from a field, takes the entry and then does that control's job, once, with the new figures. The panels and the envelope's verdict use it as the field then shows it, to 0.01 mm or 0.0001 in, while the weight and the postage band use the sheet's and envelope's sizes as typed. The paper's thickness is always used as typed, and is shown to 0.001 mm or 0.0001 in.

The browser keeps what you have entered, and Copy link shares it. A design that's replaced by a link, by Start over or by Undo is kept under Earlier designs, except as "Known limits" says. If the browser's storage is too full for that, a saved design isn't replaced, and the page says why. A browser that has saved nothing still opens links and calculates.

It's written in Stet, whose pages are experimental, and it has only been tried in Chromium.

    stet run --watch    # serves the page, and needs Node 22.15 or later
    stet test           # runs the tests, and with --scripts checks the printout too
    stet prove          # proves the claims
    stet release        # writes the site to site/dist

## Cross folds

Any style can also be halved from top to bottom, so that an A3 menu goes in a DL. The default is None, which is also how a save or a link from before cross folds opens.

| | Halve first | Halve last |
|-|-|-|
| The order | The top half folds down, closing the inside on itself. Then the doubled sheet is folded in the style. | The sheet is folded in the style. Then its top half is folded behind, like a map. |
| A blank allowance | 1 mm plus six thicknesses | 1 mm plus three thicknesses |
| Upside down | The outside's whole top row | Only the back cover |

- **Rows.** There are two equal rows with the same widths, A1, B1… above and A2, B2… below. They add up exactly to the trimmed height and aren't rounded to the ruler. The bottom one gets any odd 0.01 mm or 0.0001 in. The rules on widths, tucks and mirrored folds hold in each row.
- **Creases.** Paper that's creased as drawn folds flat into the piece that's shown. Where two creases cross, three stretches bend one way and one the other, and each is opposite on the other face.
- **Covers.** The front cover is the bottom half of the style's. The back cover is whatever shows on the back.
- **Safe areas** keep the safe margin from the cross crease too. The warnings about room for text and about folding machines cover the rows' heights.
- **The model** grows to fill its frame as it's halved first, so that the style's folds are easy to see.
- **The piece** is as tall as the bottom row, has twice the layers and weighs the same. An envelope passes if, and only if, it has clearance in both directions with every layer counted.

## Short covers

The front cover can stop up to 25.4 mm (1 in) short of the open edge, so that a strip shows beside it. Gate hides the field, and ignores its figure. Blank means 0, which changes no figure, and is how a save or a link from before short covers opens.

- **Panel A** is narrower than B by at least that figure, and once it's folded, it stops at least that far short of the open edge. With a cross fold, A1 and A2 both do. The covers are the same panels as without it.
- **The other panels** share the rest of the sheet. A zigzag's match B. Those that tuck in are narrower than both A and B by at least the allowance.
- **Rounding only widens the strip.** Unlike the other lengths, the figure is rounded up to 0.01 mm or 0.0001 in, so 10 mm shows as 0.3938 in. Where the panels are rounded to the ruler, it goes up to the next mark. A half or a zigzag may add an odd 0.01 mm or 0.0001 in.
- **The piece** includes the strip, so it's as wide as B, and the envelope and postage go by that.
- **The summary and the printer's note** both say that the cover is meant to be short, and give the real difference. The summary is printed too. With a strip, a half isn't said to fold down the middle, nor a double parallel in half and in half again, and both texts say to make each of a double parallel's creases separately.
- **A sheet that's too narrow** gets "These panels don't fit", with the short cover among the things to reduce.

## The printout

These hold on A4 and Letter, upright or sideways, with margins up to 0.75 in.

- **Nothing is covered or left out,** apart from the controls. A long table may break between its rows.
- **Each face is whole on one page,** with its caption, so a tall one is drawn smaller. No page is blank, or has only a heading or a caption.

## What the owner has settled

- **A panel that tucks in is narrower than a short cover too.** So an A4 roll of three with a short cover of 10 mm is 96.5, 106.5 and 94 mm. That has two costs. A double parallel's creases don't line up, and are made separately. And a roll may need a larger envelope: with 12 mm, that roll needs a C6/5, where it would go in a DL if C only had to clear the spine.
- **A cross fold has no allowance.** The two rows have the same widths and height, even where one bends inside the other.
- **"Smallest that fits" ignores the carrier.** It may pick an envelope that the carrier won't take as a letter, or charges more for than a larger one.
- **The tables stay, though they're unchecked.** The postage bands, envelope sizes and paper thicknesses are from memory, and so is the rule of thumb for the allowance. For one, the page calls a 60 × 55 mm envelope a Großbrief, which may be too small for one.
- **Postage counts the paper pressed flat.** Exactly 5 mm is a Royal Mail Letter, with no caution about springy folds.
- **Tabs share one design.** Two links can't be compared side by side, since both tabs show the later one.
- **The unit picks the envelope.** An A4 letter fold gets a DL in millimeters, and a US #10 in inches.

## What the brief left open

- **The allowance** is 1 mm plus three thicknesses of paper, or six if it's halved first, rounded up to 0.5 mm or 1/16 in. That's a rule of thumb, so enter your printer's figure if you have one.
- **Rounding.** Folds with tucks are rounded to 0.5 mm or 1/16 in where the sheet allows, so a panel may give up more than the allowance. A switch turns that off.
- **Clearance** is the total in each direction, and not for each side. It's 3 mm or 1/8 in unless you enter another, after the thickness of the contents is taken off. The flyer may go in either way round.
- **Front and back.** The front is the outside, with the cover. A style's folds run along the sheet's height, and it's turned over from left to right.
- **Units.** Choosing a standard sheet changes to the unit that it's sold in. Blank margins take that unit's usual figures.
- **"Smallest that fits"** goes by area, and picks from ISO envelopes for millimeters and US ones for inches. If none of those fits, it tries the others, so in inches a 12 in tall flyer gets a C4. If nothing fits, it shows the unit's largest failing.
- **One design at a time.** Every tab shows the same one, and a tab usually says so if another replaces it. Earlier designs has no limit, and nothing is removed from it.
- **Weights are estimates,** rounded up, for an envelope of 90 gsm paper. The paper thicknesses are typical ones. The domestic bands for Royal Mail, USPS and Deutsche Post haven't been checked against those carriers' current guides, and no prices are given.

## The rules that it keeps

These are proved for every design, within the limits under "Where the proofs stop". The right-hand column names the claims, which are in site/src/rules.

| The panels | Claims |
|-|-|
| The panel widths add up exactly to the trimmed sheet, and each is above zero. | `Layout`, `work_out` |
| A panel that tucks inside another in its row is narrower by at least the allowance, which is never zero. | `Layout`, `work_out` |
| An allowance that's left blank is at least 1 mm plus three thicknesses, or six if the sheet is halved first. | `work_out` |
| Panels that don't tuck in or stop short are equal, to within 0.01 mm or 0.0001 in. | `Layout` |
| A gate's flaps match, and each stops at least the allowance short of the middle. | `Layout` |
| A sheet is only refused if there's no way to keep these rules with every panel at least 0.02 mm or 0.0002 in wide. | `divide`, `work_out`, `divides_if_possible` |
| A length is taken if, and only if, it's within its field's limits. | `Design.enter` |
| The sheet's size, the allowance, bleed, safe margin and clearance are the entered ones, to the nearest 0.01 mm or 0.0001 in. | `Design.enter`, `Design.ticks`, `work_out`, `pack` |

| Once it's folded | Claims |
|-|-|
| No panel sticks out past the cover, except into a short cover's strip. The piece is no wider than its widest panel. | `stays_within_cover`, `folds_to_widest` |
| In each row, a panel stops at least the allowance short of any crease that's folded around it, such as the spine. It's also that much narrower than the two panels that meet at that crease. | `rows_clear_creases`, `nothing_buckles` |
| The piece is no thicker than the layers that are counted for it. | `Fold.layers`, `layers_are_single`, `Folding.layers`, `rows_share_no_layer` |
| The valleys and mountains agree with the order in which the panels are stacked, and no two creases at the same edge cut through each other. | `folds_as_drawn`, `halves_as_drawn`, `creases_nest`, `cross_stretches_nest` |

| With a cross fold | Claims |
|-|-|
| The rows add up exactly to the trimmed height. They're equal, but for an odd 0.01 mm or 0.0001 in that goes to the bottom one. | `rows_fill_sheet` |
| Where two creases cross, three of the four stretches bend one way and one the other. | `crossings_are_three_to_one` |
| A panel also stops the allowance short of the other row's creases that are folded around it, except where the two rows go round a bend together. | `rows_clear_creases` |
| The front cover is the bottom half of what would be the cover without a cross fold. Halved last, the top half is the back cover. A cover is upside down if, and only if, it's in the top row. | `covers_are_halved` |
| The piece that's tried in the envelope is as tall as the bottom row, and has twice the layers. | `pack`, `Plan.folded_height`, `Folding.layers` |

| With a short cover | Claims |
|-|-|
| Once it's folded, A stops short of the open edge by at least the figure as it was typed. The printer's note gets that real distance, and the piece is as wide as A and the strip together. | `cover_stops_short`, `stays_within_cover` |
| A is the front cover in every style that can have a short one. | `front_cover_is_a` |
| The figure is rounded up to the next 0.01 mm or 0.0001 in, and the strip is at most one rounding step wider than that. That the step is 0.5 mm or 1/16 in, or 0.01 mm or 0.0001 in with rounding off, is only tested. | `Design.ticks`, `divide` |
| A figure of 0, or a gate's, gives the same panels as a blank, with no strip. | `flush_unless_asked` |

| The two faces | Claims |
|-|-|
| The back's folds mirror the front's, and a valley on one is a mountain on the other. | `faces_mirror`, `cross_stretches_mirror` |
| Each lettered panel has its own width, and is in the mirrored place on the other face. The table and the drawings are given the same positions. | `span`, `spans`, `panels_mirror` |
| A safe area is the safe margin in from each edge of its panel. | `Plan.safe_area` |
| The artwork reaches past all four trimmed edges by the bleed. | `Plan.bleed_area` |

| The envelope and postage | Claims |
|-|-|
| The envelope that's tried is the one that was chosen or typed. | `pack` |
| It passes if, and only if, there's clearance in both directions, with the thickness of all the flyers counted. When it passes, every panel has that clearance. | `pack`, `try_fit` |
| "Smallest that fits" passes whenever any listed size would. It's the smallest of the unit's own sizes that passes, or else the smallest of the others. If none would pass, it's the unit's largest. | `pack`, `smallest_for` |
| The thickness that's counted is that of every layer, as it was typed. For the envelope, only the total is rounded, and upward. | `pack`, `never_understates` |
| What's looked up for postage is the envelope's size, with the whole thickness and weight. | `never_understates` |
| The flyers' and the envelope's weights are never rounded down. | `pack` |
| A letter that's given a band is within that band's largest size and weight. | `Carrier.band_for` |

| Saved work | Claims |
|-|-|
| A design that's put in the list of earlier ones stays in it. Putting each replaced design there, saving the list, and refusing to replace a saved design when that fails are only tested. | `EarlierDesigns`, `EarlierDesigns.keep` |

### Where the proofs stop

- They end at the figures. Passing a field's value in, and showing the answer, are only tested.
- They take the sheet, the envelope, the allowance and the clearance to the nearest 0.01 mm or 0.0001 in. Against figures with more digits, a clearance can be short by up to 0.015 mm, and an allowance by 0.005 mm.
- They fold ideal paper, whose creases take up no width. Only the allowance and the clearance make room for a real bend.
- A cross fold has no allowance of its own. The rows are equal in height and in width, even where one bends inside the other.
- They describe the finished piece, and not the steps that fold it. A double parallel with a short cover keeps every rule here, but can't simply be folded in half twice. That the page says so is only tested.
- They take the order and number of each style's layers as given, along with the tables of sheets, papers, envelopes and bands, the weight and thickness of an envelope's paper, and the usual bleed, safe margin and clearance. The tests' figures for those tables haven't been checked against published ones.
- Working out the panels, with each one's tuck, layer and role, is proved never to stop with an error. Most other claims only say that an answer is right if there is one, and any overflow or index that isn't proved safe is checked as the page runs. `stet prove` lists no function as assumed.

### Only tested

- That each style has the layers and creases that its name implies. The proofs only show that those agree with each other. The tests fold every style geometrically, on every standard sheet and on generated designs. On the standard sheets, they also check that no panel passes through another on the way.
- That panels are rounded to the ruler, and give up little more than they have to.
- That a weight isn't too high, that a letter gets a band if it can have one, and that it's the cheapest. Each carrier's size and weight limits are tried from both sides.
- The standard sizes, the usual margins, reading and writing lengths, and the warnings.
- That a blank short cover gives the figures that the page gave before it had one.
- Which panels are a gate's front cover without a cross fold, which is the back cover unless it's halved last, and which panels besides the covers are upside down.
- Turning the stretches of crease into lines, and the order in which the model makes its folds.
- All that the page shows, draws, saves, shares and exports. Page tests compare its figures with ones that were worked out by hand.
- That a click or a tap straight from a field does what it would after Enter. That's tried on the page's buttons, its switch, its slider and other fields. Its drop-down lists were only tried by hand.
- That the summary and the printer's note describe the fold that's drawn, in every style, cross fold and unit.
- That replacing a saved design doesn't lose it, with saving that fails at any step, and with real storage that's nearly full.
- The rules under "The printout". test/printout.mjs has Chromium print PDFs, and reads back where each drawing and piece of text landed. It takes a drawing as a whole, so it doesn't compare the labels inside one.

Tests also check that zooming doesn't change the printout, that a 16-panel zigzag's labels don't overlap on a phone, and that a 2 mm cover's figures don't either. The creases' colors and dark mode have only been looked at, and the templates haven't been opened in a design program.

## Known limits

- A refusal stays if the figure in use is typed again, as with 10, 26 and 10 in Short cover.
- A tab isn't always told that another replaced its design.
- Of two links that open at the same moment, one's design may not be kept.
- After full storage has stopped a replacement, Earlier designs can list an unsaved copy until a reload.
- A link with a misspelled field opens with that field's default.
- A figure that's typed but not entered is lost on a reload.

## The code

| In site/src | What it has |
|-|-|
| rules/ | The measurements, in whole numbers, with their claims. folded.stet has only proofs, of where the folded panels land |
| geometry/ | The shape of the sheet as it folds, for the model and the end views |
| export/ | The SVG templates and the note for the printer |
| state.stet | The saved design, and the earlier ones |
| app.stet, views/ | The page |

It uses Stet's look, data table, zoomable frame, menus, toasts and icons. It leaves out widgets/tabs, since the two faces are meant to be compared side by side; widgets/tooltips, since every control has a label that shows; and extra/undo, since a replaced design has to outlast a reload, and any other change is to a field or two.
