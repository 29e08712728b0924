// Choosing an envelope, and seeing whether it passes.
import ../rules/design { EnvelopeChoice }
import ../rules/envelope { Envelope, Gap }
import ../rules/mailing { Mailing, fit_in }
import ../rules/plan { Plan }
import ../state
import ./envelope_drawings { EndView, FlatView }
import ./number_fields { LengthField }

pub view EnvelopeCard(plan: Plan, mailing: Mailing) {
  // A halved sheet has folds in both directions.
  along = if plan.cross.is_halved() { "Along the panels" } else { "Along the folds" }

  <div class="row">
    <h2>"In the envelope"</h2>
    <span class="verdict" role="status"><Verdict mailing={mailing}/></span>
  </div>
  <Choices mailing={mailing}/>
  <div class="drawings"><EndView plan={plan} mailing={mailing}/><FlatView mailing={mailing}/></div>
  <div class="gaps">
    <GapReport direction="Across the panels" gap={mailing.fit.across} mailing={mailing}/>
    <GapReport direction={along} gap={mailing.fit.along} mailing={mailing}/>
  </div>
  <p class="muted">
    "An envelope passes with at least {plan.unit.show(mailing.clearance)} to spare in both directions, "
    "after taking off the thickness of what’s in it."
  </p>
}

pub view Verdict(mailing: Mailing) {
  passes = mailing.fit.passes()

  <span class={if passes { "badge success" } else { "badge danger" }}>
    "{mailing.envelope_name()} {if passes { "fits" } else { "doesn’t fit" }}"
  </span>
}

view GapReport(direction: Str, gap: Gap, mailing: Mailing) {
  unit = mailing.unit

  <p class={if gap.is_clear { "alert success" } else { "alert danger" }}>
    <span>
      <strong>"{direction}: "</strong>
      if gap.is_clear {
        "{unit.show(gap.spare)} to spare."
      } else {
        "it needs {unit.show(mailing.clearance - gap.spare)} more room."
      }
    </span>
  </p>
}

fn choice_name(choice: EnvelopeChoice) -> Text {
  match choice {
    :smallest => "smallest"
    :standard(size) => size.name
    :custom => "custom"
  }
}

fn choice_named(name: Str) -> EnvelopeChoice {
  if Envelope.from_name(name) is some(size) { return :standard(size) }
  if name == "custom" { :custom } else { :smallest }
}

fn option_label(size: Envelope, mailing: Mailing) -> Text {
  fit = fit_in(size, mailing.piece, mailing.unit, mailing.clearance)
  sides = size.unit.show_size(size.unit.ticks(size.long), size.unit.ticks(size.short))
  "{size.label}, {sides}: {if fit.passes() { "fits" } else { "too small" }}"
}

view Choices(mailing: Mailing) {
  <div class="choices">
    <label class="size">
      "Envelope size"
      <select
        value={choice_name(state.current.envelope)}
        on.change={state.change(it => it.envelope = choice_named(value))}
      >
        <option value="smallest">"Smallest that fits"</option>
        for size in Envelope.all {
          <option value={size.name}>{option_label(size, mailing)}</option>
        }
        <option value="custom">"My own size"</option>
      </select>
    </label>
    if state.current.envelope == :custom {
      <LengthField measure={:envelope_width}/>
      <LengthField measure={:envelope_height}/>
    }
    <LengthField measure={:clearance}/>
    <label>
      "Flyers in each"
      <select value={state.current.copies} on.change={state.change(it => it.copies = value)}>
        for copies in 1..=20 { <option value="{copies}">"{copies}"</option> }
      </select>
    </label>
  </div>
}
