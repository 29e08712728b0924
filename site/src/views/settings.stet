// The form. Each control changes the design at once.
import icons { Icon }
import ../rules/fold { Style }
import ../rules/folding { CrossFold }
import ../rules/length { Unit }
import ../rules/paper { SheetSize, Stock }
import ../state
import ./folded_edge { StyleIcon }
import ./number_fields { GrammageField, LengthField }

pub view Settings() {
  <section class="settings" aria-label="Your flyer">
    <FoldSettings/>
    <SheetSettings/>
    <PaperSettings/>
    <MarginSettings/>
  </section>
}

view FoldSettings() {
  fold = state.current.fold

  <fieldset>
    <legend>"Fold"</legend>
    <div class="styles">
      for style in Style.all {
        <button
          class="plain"
          aria-pressed={style == fold.style}
          on.click={state.change(it => it.fold = style.with_panels(it.fold.panels))}
        >
          <StyleIcon style={style}/>
          {style.label}
        </button>
      }
    </div>
    <div class="spread">
      "Panels"
      <div class="segmented" role="group" aria-label="Panels">
        for count in fold.style.fewest..=fold.style.most {
          <button
            aria-label="{count} panels"
            aria-pressed={count == fold.panels}
            on.click={state.change(it => it.fold = it.fold.style.with_panels(count))}
          >
            "{count}"
          </button>
        }
      </div>
    </div>
    <div class="spread cross">
      "Cross fold"
      <div class="segmented" role="group" aria-label="Cross fold">
        for cross in CrossFold.all {
          <button
            aria-pressed={cross == state.current.cross_fold}
            on.click={state.change(it => it.cross_fold = cross)}
          >
            {cross.label}
          </button>
        }
      </div>
    </div>
    if fold.style.takes_short_cover() {
      <div class="pair">
        <LengthField measure={:short_cover}/>
        <small class="muted beside">"Leaves a strip showing beside the front cover."</small>
      </div>
    }
  </fieldset>
}

view SheetSettings() {
  <fieldset>
    <legend>"Sheet, flat and trimmed"</legend>
    <div class="spread">
      <select
        aria-label="Sheet size"
        value={state.current.sheet_size()}
        on.change={if value is some(size) { state.change(it => it.choose_sheet_size(size)) }}
      >
        <option value="" disabled>"Custom size"</option>
        for size in SheetSize.all { <option value={size.name}>{size.label}</option> }
      </select>
      <button on.click={state.change(it => it.turn_sheet())}>
        <Icon name={icons.rotate_cw}/>"Turn"
      </button>
      <div class="segmented" role="group" aria-label="Unit">
        for unit in Unit.all {
          <button
            aria-pressed={unit == state.current.unit}
            on.click={state.change(it => it.unit = unit)}
          >
            {unit.symbol}
          </button>
        }
      </div>
    </div>
    <div class="pair"><LengthField measure={:width}/><LengthField measure={:height}/></div>
  </fieldset>
}

view PaperSettings() {
  <fieldset>
    <legend>"Paper"</legend>
    <select
      aria-label="Paper stock"
      value={state.current.stock()}
      on.change={if value is some(stock) { state.change(it => it.choose_stock(stock)) }}
    >
      <option value="" disabled>"Custom paper"</option>
      for stock in Stock.all { <option value={stock.name}>{stock.label}</option> }
    </select>
    <div class="pair">
      <LengthField measure={:thickness}/>
      <GrammageField/>
    </div>
  </fieldset>
}

view MarginSettings() {
  <fieldset>
    <legend>"Margins"</legend>
    <div class="pair"><LengthField measure={:bleed}/><LengthField measure={:safe_margin}/></div>
    if state.current.fold.has_tucks() {
      <div class="pair">
        <LengthField measure={:allowance}/>
        <small class="muted beside">
          "Follows the thickness, unless you enter your printer’s figure."
        </small>
      </div>
      <label>
        <input
          type="checkbox"
          role="switch"
          checked={state.current.rounds_to_ruler}
          on.change={state.change(it => it.rounds_to_ruler = checked)}
        />
        "Round panels to {if state.current.unit == :inches { "1/16 in" } else { "0.5 mm" }} where possible"
      </label>
    }
  </fieldset>
}
