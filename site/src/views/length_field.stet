import ../rules/design { Measure }
import ../rules/length { Nanometers }
import ../state

fn as_number(length: Nanometers) -> Text {
  unit = state.current.unit
  unit.number(unit.ticks(length))
}

// A field for one of the design's lengths. It takes an entry at Enter or when the focus leaves. One
// that's refused is quoted below the field, which goes back to the length that's in use.
pub view LengthField(measure: Measure) {
  var problem: Text? = none
  live entered = state.current.entered(measure).map(length => as_number(length))
  live usual = state.current.usual(measure).map(length => "{as_number(length)} (auto)")

  task forget_problem {
    restart on @entered, @usual

    @problem = none
  }

  fn enter(typed: Str) {
    @problem = none
    length = state.current.unit.parse(typed)
    if length is none and not typed.is_blank() { return refuse(typed) }
    state.enter(measure, length) catch _ { refuse(typed) }
  }

  fn refuse(typed: Str) {
    unit = state.current.unit
    (least, most) = measure.limits(unit)
    advice = "Enter {unit.number(least)} to {unit.show(most)}."
    @problem = if typed.is_blank() { advice } else { "Can’t use “{typed.trim()}”. {advice}" }
  }

  <div class="field">
    <label>
      {measure.label}
      <span class="input">
        <input
          aria-label={measure.label}
          aria-describedby="unit-{measure.name}"
          autocomplete="off"
          maxlength="20"
          placeholder={@usual}
          value={@entered else ""}
          on.change={enter(value)}
        />
        <span class="muted" id="unit-{measure.name}">{state.current.unit.symbol}</span>
      </span>
    </label>
    if @problem is some(problem) { <small class="danger" role="alert">{problem}</small> }
  </div>
}
