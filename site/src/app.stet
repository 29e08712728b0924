import ./state
import ./views/face_drawing { Faces }

view Page() {
  <header class="masthead">
    <hgroup>
      <h1>"Folded Flyer Measurements"</h1>
      <p>"Panels that tuck in, folds that line up, and an envelope that fits."</p>
    </hgroup>
  </header>
  <main class="workbench">
    <div class="results">
      if state.planned is some(plan) {
        <section>
          <h2>"Both faces"</h2>
          <Faces plan={plan}/>
        </section>
      }
    </div>
  </main>
}
