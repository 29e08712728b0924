// Fields for numbers. Each takes its entry at Enter or when the focus leaves. An entry that's
// refused is quoted below the field, which goes back to the figure that's in use. clicks.stet
// decides when a click takes the focus away.
import ../rules/design { Measure }
import ../rules/paper { Grammage }
import ../state

pub view LengthField(measure: Measure) {
  var refused: Text? = none
  live unit = state.current.unit
  live limits = measure.limits(@unit)

  fn enter(typed: Str) {
    length = @unit.parse(typed)
    if length is none and not typed.is_blank() {
      @refused = typed
    } else {
      state.enter(measure, length) catch _ { @refused = typed }
    }
  }

  <Field
    label={measure.label}
    symbol={@unit.symbol}
    figure={state.current.entered(measure).map(it => measure.number(@unit, it)) else ""}
    placeholder={
      state.current.usual(measure).map(it => "{measure.number(@unit, it)} (auto)") else ""
    }
    range="{@unit.number(@limits.0)} to {@unit.show(@limits.1)}"
    refused={edit @refused}
    on.enter={enter(value)}
  />
}

pub view GrammageField() {
  var refused: Text? = none

  fn enter(typed: Str) {
    if typed.trim().to_int() is some(number) and Grammage.of(number) is some(grammage) {
      state.change(it => it.grammage = grammage)
    } else {
      @refused = typed
    }
  }

  <Field
    label="Weight"
    symbol="gsm"
    figure="{state.current.grammage}"
    range="a whole number from 30 to 600"
    refused={edit @refused}
    on.enter={enter(value)}
  />
}

view Field(
  label: Str,
  symbol: Str,
  figure: Text,
  range: Str,
  edit refused: Text?,
  on.enter: Text,
  placeholder: Str = "",
) {
  task forget_refusal {
    restart on figure, symbol

    @refused = none
  }

  <div class="field">
    <label>
      {label}
      <span class="input">
        <input
          aria-label={label}
          aria-description={symbol}
          autocomplete="off"
          maxlength="20"
          placeholder={placeholder}
          value={figure}
          on.change={
            @refused = none
            on.enter(value)
          }
        />
        <span class="muted">{symbol}</span>
      </span>
    </label>
    if @refused is some(typed) {
      <small class="danger" role="alert">
        if not typed.is_blank() { "Can’t use “{typed.trim()}”. " }
        "Enter {range}."
      </small>
    }
  </div>
}
