import ../rules/mailing { Mailing, grams }
import ../rules/postage { Carrier }
import ../state

pub view PostageCard(mailing: Mailing) {
  <header class="card-heading">
    <h2>"Weight for postage"</h2>
    <div class="segmented" role="group" aria-label="Carrier">
      for carrier in Carrier.all {
        <button
          aria-pressed={carrier == state.current.carrier}
          on.click={state.change(it => it.carrier = carrier)}
        >
          {carrier.label}
        </button>
      }
    </div>
  </header>
  <dl class="stats weights">
    <div>
      <dt>{Int(mailing.copies).with_noun("flyer", "flyers")}</dt>
      <dd>{grams(mailing.flyers_weight)}</dd>
    </div>
    <div>
      <dt>"{mailing.envelope_name()} envelope"</dt><dd>{grams(mailing.envelope_weight)}</dd>
    </div>
    <div><dt>"Together"</dt><dd>{mailing.weight_text()}</dd></div>
  </dl>
  <div class="band stack"><PostalBand carrier={state.current.carrier} mailing={mailing}/></div>
  <p class="muted">
    "These are estimates, for an envelope of 90 gsm paper and without ink. "
    "Weigh a finished one, and check the carrier’s current limits, before you buy stamps."
  </p>
}

view PostalBand(carrier: Carrier, mailing: Mailing) {
  item = mailing.as_posted()

  if not mailing.fit.passes() {
    <p>"Choose an envelope that fits to see its postage band."</p>
  } else if carrier.band_for(item) is some(band) {
    <p>"{carrier.label}: "<strong>{band.name}</strong></p>
    <progress
      aria-label="Share of the band’s weight"
      max={band.largest.weight}
      value={item.weight}
    ></progress>
    <small class="muted">"{grams(band.largest.weight - item.weight)} under the weight limit"</small>
    for caution in band.cautions(item) { <p class="alert warning">{caution}</p> }
  } else {
    <p class="alert warning">
      "It’s outside the sizes and weights that {carrier.label} takes as a letter."
    </p>
  }
}
