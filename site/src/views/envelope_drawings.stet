// The folded piece in its envelope, from the end and from the back.
import ../geometry/profile { folded_extent, folded_row }
import ../rules/mailing { Mailing }
import ../rules/plan { Plan }
import ./folded_edge { FoldedEdge }

// Widths are to scale, but the layers are spread apart so that they can be followed.
pub view EndView(plan: Plan, mailing: Mailing) {
  (across, unit) = (mailing.fit.across, plan.unit)
  scale = 520.0 / F64(max(across.room, mailing.piece.width))
  (room, width) = (F64(across.room) * scale, F64(mailing.piece.width) * scale)
  shoulder = min(width / 2.0, room / 2.0 - 6.0)
  has_more = mailing.copies > 1

  <figure class="end-view">
    <figcaption>
      <strong>"End view"</strong>
      " with layers {plan.folding().stack().join(", ")} spread apart"
    </figcaption>
    <svg
      viewBox="-275 -110 550 220"
      role="img"
      aria-label="The folded flyer in its envelope, end on"
    >
      <path
        class="envelope"
        class.tight={not across.is_clear}
        d={sleeve_path(room / 2.0, shoulder)}
      />
      <Folded
        plan={plan}
        width={width}
        height={stack_height(plan.cross.is_halved(), has_more)}
        y={if has_more { -15.0 } else { 0.0 }}
      />
      if has_more {
        <rect class="others" x={-width / 2.0} y="22" width={width} height="22" rx="6"/>
        <text class="on-paper" y="38">"and {mailing.copies - 1} more"</text>
      }
      <Dimension length={room} y={-74.0} label="Envelope, {unit.show(across.room)}"/>
      <Dimension
        length={width}
        y={74.0}
        label="Contents, {unit.show(mailing.piece.width)} wide and {unit.show(mailing.piece.thickness)} thick"
      />
    </svg>
  </figure>
}

// Twice the layers need all the room that the sleeve has.
table stack_height(is_halved: Bool, has_more: Bool) -> F64 {
  false | false => 64.0
  false | true  => 52.0
  true  | false => 92.0
  true  | true  => 62.0
}

// A sleeve that's level as far as its shoulders, and pinched at its edges.
fn sleeve_path(edge: F64, shoulder: F64) -> Text {
  bend = (edge * 2.0 + shoulder) / 3.0
  top = "M{-edge} 0 Q{-bend} -58 {-shoulder} -58 H{shoulder} Q{bend} -58 {edge} 0"
  "{top} Q{bend} 58 {shoulder} 58 H{-shoulder} Q{-bend} 58 {-edge} 0 Z"
}

// Spreading the layers makes the creases bulge, so a cover is lengthened to stay level with them.
fn spread_widths(plan: Plan, width: F64, gap: F64) -> List<F64> {
  fold = plan.layout.fold
  var widths = plan.layout.widths.map(ticks => F64(ticks) * width / F64(plan.layout.widest()))
  if fold.panels == 2 { return widths }
  folding = plan.folding()
  depths = plan.cross.rows().map(row => (folding.layer(2, row) - folding.layer(1, row)).abs())
  bulge = gap * F64(depths.max() else panic("a sheet has a row")) / 2.0
  for end in [0, fold.panels - 1] {
    if fold.depth(end) == 0 { widths[end] += bulge }
  }

  widths
}

view Folded(plan: Plan, width: F64, height: F64, y: F64) {
  folding = plan.folding()
  gap = min(height / F64(folding.layers() - 1), 26.0)
  widths = spread_widths(plan, width, gap)

  // With its bulging creases, the drawing has to be squeezed back to its true width.
  (left, right) = folded_extent(plan.cross.rows().map(row => folded_row(folding, row, widths, gap)))

  <FoldedEdge
    class="folded"
    folding={folding}
    widths={widths}
    gap={gap}
    stroke-width={min(gap * 0.625, 4.5)}
    transform="scale({width / (right - left)} 1) translate({-(left + right) / 2.0} {y})"
  />
}

view Dimension(length: F64, y: F64, label: Str) {
  <path class="dimension" d="M{-length / 2.0} {y - 5.0} v10 m0 -5 h{length} m0 -5 v10"/>
  <text y={if y < 0.0 { y - 10.0 } else { y + 21.0 }}>
    {label}
  </text>
}

pub view FlatView(mailing: Mailing) {
  (fit, piece) = (mailing.fit, mailing.piece)

  // The envelope lies with its long side level, and the piece is turned to match.
  (long, short) = (fit.long_side(), fit.short_side())
  (level, upright) = if fit.across.room == long {
    (piece.width, piece.height)
  } else {
    (piece.height, piece.width)
  }

  scale = min(320.0 / F64(max(long, level)), 176.0 / F64(max(short, upright)))
  (width, height) = (F64(long) * scale, F64(short) * scale)

  <figure class="flat-view">
    <figcaption><strong>"Flat view"</strong>" to scale"</figcaption>
    <svg viewBox="-170 -120 340 220" role="img" aria-label="The folded flyer lying on its envelope">
      <Centered class="envelope" class.tight={not fit.passes()} width={width} height={height}/>
      <Centered
        class="piece panel panel-0"
        width={F64(level) * scale}
        height={F64(upright) * scale}
      />
      <path class="flap" d="M{-width / 2.0} {-height / 2.0} L0 0 L{width / 2.0} {-height / 2.0}"/>
      <text y={-F64(max(short, upright)) * scale / 2.0 - 10.0}>
        {mailing.unit.show_size(long, short)}
      </text>
    </svg>
  </figure>
}

view Centered(width: F64, height: F64, ...rect) {
  <rect x={-width / 2.0} y={-height / 2.0} width={width} height={height} .../>
}
