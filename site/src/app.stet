import widgets/toasts

import ./rules/mailing { pack }
import ./state
import ./views/clicks
import ./views/envelope_card { EnvelopeCard }
import ./views/exports { Exports }
import ./views/face_drawing { Faces }
import ./views/measurements { Measurements }
import ./views/overview { Overview }
import ./views/postage_card { PostageCard }
import ./views/settings { Settings }
import ./views/toolbar { Toolbar }

task keep_clicks_from_being_lost { clicks.take_entries_at_release() }

view Page() {
  <header class="masthead">
    <hgroup>
      <h1>"Folded Flyer Measurements"</h1>
      <p>"Panels that tuck in, folds that line up, and an envelope that fits."</p>
    </hgroup>
    <Toolbar/>
  </header>
  <main class="workbench">
    <Settings/>
    <div class="results">
      if state.planned is some(plan) {
        mailing = pack(state.current, plan)
        <section><Overview plan={plan} mailing={mailing}/></section>
        <section>
          <header class="card-heading"><h2>"Both faces"</h2><Exports plan={plan}/></header>
          <Faces plan={plan}/>
          <Measurements plan={plan}/>
        </section>
        <section><EnvelopeCard plan={plan} mailing={mailing}/></section>
        <section><PostageCard mailing={mailing}/></section>
      } else {
        <TooNarrow/>
      }
    </div>
  </main>
  <toasts.ToastList/>
}

view TooNarrow() {
  design = state.current
  allowance = design.unit.show(design.ticks(:allowance))
  short_cover = design.unit.show(design.short_cover_in_use())

  <section role="alert">
    <h2>"These panels don’t fit"</h2>
    <p>
      if design.short_cover_in_use() == 0 {
        "With an allowance of {allowance}, nothing is left of the last panel. "
        "Try fewer panels, a wider sheet or a smaller allowance."
      } else if design.fold.has_tucks() {
        "With an allowance of {allowance} and a short cover of {short_cover}, nothing is left of the last panel. "
        "Try fewer panels, a wider sheet, a smaller allowance or a smaller short cover."
      } else {
        "With a short cover of {short_cover}, nothing is left of the front cover. "
        "Try fewer panels, a wider sheet or a smaller short cover."
      }
    </p>
  </section>
}
