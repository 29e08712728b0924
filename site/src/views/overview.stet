// The folding model, and the figures that are asked for first.
import ../rules/advice { warnings }
import ../rules/instructions { cross_fold_sentence, short_cover_sentences, style_sentence }
import ../rules/mailing { Mailing }
import ../rules/plan { Plan }
import ../state
import ./envelope_card { Verdict }
import ./preview { Preview }

pub view Overview(plan: Plan, mailing: Mailing) {
  (unit, bleed) = (plan.unit, plan.bleed_area())

  <div class="overview">
    <Preview plan={plan}/>
    <div class="facts">
      <h2>{plan.folding().title()}</h2>
      <p class="muted">{style_sentence(plan)}</p>
      for line in short_cover_sentences(plan) { <p>{line}</p> }
      if cross_fold_sentence(plan) is some(sentence) { <p class="muted">{sentence}</p> }
      <dl>
        <dt>"Folded size"</dt>
        <dd>{unit.show_size(plan.layout.widest(), plan.folded_height())}</dd>
        <dt>"Artwork, with bleed"</dt>
        <dd>{unit.show_size(bleed.width, bleed.height)}</dd>
        <dt>"Room for tucks"</dt>
        <dd>
          if plan.layout.fold.has_tucks() {
            "at least {unit.show(plan.layout.allowance)}"
          } else {
            "not needed"
          }
        </dd>
        <dt>"Envelope"</dt>
        <dd><Verdict mailing={mailing}/></dd>
        <dt>"Weight to post"</dt>
        <dd>"about {mailing.weight_text()}"</dd>
      </dl>
    </div>
  </div>
  <div class="advice" role="status">
    for warning in warnings(state.current, plan) { <p class="alert warning">{warning}</p> }
  </div>
}
