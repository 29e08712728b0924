# Folded Flyer Measurements

A calculator for folded flyers and menus. It narrows the panels that tuck inside others, and gives the panel widths and fold positions for both sides of the sheet. It runs in the browser, with no server.

1. Choose a fold (half, roll, zigzag, gate, double parallel or wrapped zigzag), the number of panels, the sheet and the paper. Drag the slider to watch it fold.
2. Read the folds, safe text areas and bleed from the two faces. Download either face as a true-size SVG template, or copy the measurements for your printer.
3. See it end on in its envelope, with its weight and its postage band.

A length can be typed as `8.5`, `8 1/2` or `210 mm`, and is taken at Enter or when you leave the field. It's used as the field then shows it, to 0.01 mm or 0.0001 in. The browser keeps your design, and Copy link shares it.

It's written in Stet, whose pages are experimental, and it has only been tried in Chromium.

    stet run --watch    # serves the page, and needs Node 22.15 or later
    stet test           # runs the tests
    stet prove          # proves the claims
    stet release        # writes the site to site/dist

## What the brief left open

- **The allowance** is 1 mm plus three thicknesses of paper, rounded up to 0.5 mm or 1/16 in. That's a rule of thumb, so enter your printer's figure if you have one.
- **Rounding.** Folds with tucks are rounded to 0.5 mm or 1/16 in where the sheet allows, so a panel may give up more than the allowance. A switch turns that off.
- **Clearance** is the total in each direction, and not for each side. It's 3 mm or 1/8 in unless you enter another, after the thickness of the contents is taken off. The flyer may go in either way round.
- **Front and back.** The front is the outside, with the cover. Folds run along the sheet's height, and it's turned over from left to right.
- **Units.** Choosing a standard sheet changes to the unit that it's sold in. Blank margins take that unit's usual figures, and "Smallest that fits" picks from ISO envelopes for millimeters and US ones for inches. If none fits, it shows the largest failing.
- **Weights are estimates,** rounded up, for an envelope of 90 gsm paper. The paper thicknesses are typical ones. The domestic bands for Royal Mail, USPS and Deutsche Post haven't been checked against those carriers' current guides, and no prices are given.

## The rules that it keeps

These are proved for every design, in site/src/rules.

| Rule | Claims |
|-|-|
| The panel widths add up exactly to the trimmed sheet, and each is above zero. | `Layout`, `work_out` |
| A panel that tucks inside another is narrower by at least the allowance, which is never zero. | `Layout`, `work_out` |
| A panel that has a crease folded around it is at least the allowance narrower than both of that crease's panels. This goes by the order of the layers, so it also checks the list of what tucks in. | `nothing_buckles` |
| A gate's flaps match, and each stops at least the allowance short of the middle. | `Layout` |
| A sheet that's at least 30 times as wide as the allowance plus the rounding step can always be divided. | `divide` |
| The back's folds mirror the front's, and a valley on one is a mountain on the other. | `faces_mirror` |
| A safe area is the safe margin in from each edge of its panel. | `Plan.safe_area` |
| An envelope passes if, and only if, there's clearance in both directions. When it passes, every panel has that clearance, with the thickness of all the flyers counted. | `try_fit`, `pack` |

These are only tested:

- The order of each style's layers, and that a folded piece is no wider than its widest panel. The tests fold an A4 sheet geometrically in every style, and check that no panel passes through another.
- Reading and writing lengths, the covers, the warnings, picking the smallest envelope, the weights and the postage bands.
- All that the page shows, draws, saves, shares and exports. Page tests compare its figures with ones that were worked out by hand.

The printout and dark mode have only been looked at, and the templates haven't been opened in a design program.

## The code

| In site/src | What it has |
|-|-|
| rules/ | The measurements, in whole numbers, with their claims |
| geometry/ | The shape of the sheet as it folds, for the model and the end views |
| export/ | The SVG templates and the note for the printer |
| state.stet | The saved design |
| app.stet, views/ | The page |

It uses Stet's look, data table, zoomable frame, toasts and icons. It leaves out widgets/tabs, since the two faces are meant to be compared side by side; widgets/tooltips, since every control has a label that shows; and extra/undo, since only Start over and opening a link replace a whole design, and their toasts offer it back.
