// A mock menu that folds and unfolds.
import ../geometry/profile { standing }
import ../geometry/scene { Leaf, leaves }
import ../rules/faces { Role, role }
import ../rules/plan { Plan }

const folding_milliseconds = 2600.0

pub view Preview(plan: Plan) {
  var progress = standing

  action move_to(goal: F64) {
    restart if running

    if Window.matches_media("(prefers-reduced-motion: reduce)") { @progress = goal }
    var last_frame = await Window.next_frame()
    while @progress != goal {
      now = await Window.next_frame()
      reach = (now - last_frame).clamp(0.0, 50.0) / folding_milliseconds
      @progress = goal.clamp(@progress - reach, @progress + reach)
      last_frame = now
    }
  }

  <div class="preview">
    <svg viewBox="-270 -160 540 320" role="img" aria-label="The flyer, standing on a table">
      for leaf in leaves(plan, @progress, 500.0, 300.0) key (leaf.panel, leaf.row) {
        <PrintedLeaf
          leaf={leaf}
          name={plan.cross.panel_name(leaf.panel, leaf.row)}
          purpose={role(plan.folding(), leaf.face, leaf.panel, leaf.row)}
        />
      }
    </svg>
    <div class="controls">
      <button class="small" on.click={move_to(0.0)}>"Open it"</button>
      <input
        type="range"
        // clicks.stet gives a slider the focus by its id.
        id="how-far-folded"
        aria-label="How far it’s folded"
        min="0"
        max="1"
        step="0.01"
        value={edit @progress}
        on.input={move_to.stop()}
      />
      <button class="small" on.click={move_to(1.0)}>"Fold it"</button>
    </div>
  </div>
}

// The artwork is drawn in units that make every panel at least 100 wide and 150 high.
view PrintedLeaf(leaf: Leaf, name: Text, purpose: Role) {
  unit = min(leaf.width / 100.0, leaf.height / 150.0)
  (width, height) = (leaf.width / unit, leaf.height / unit)
  (corner, across, down) = (leaf.corner, leaf.across, leaf.down)
  slope = (if across.x < 0.0 { -across.y } else { across.y }) / leaf.width
  lean = down.x.abs() / leaf.height

  <g
    class="leaf panel panel-{leaf.panel}"
    class.cover={purpose is :front_cover | :back_cover}
    transform="matrix({across.x / width} {across.y / width} {down.x / height} {down.y / height} {corner.x} {corner.y})"
  >
    <rect class="stock" width={width} height={height}/>
    if purpose == :front_cover {
      <CoverArt x={width / 2.0} y={height * 0.42}/>
    } else {
      <MenuArt width={width} height={height}/>
    }
    <text class="mark" x={width / 2.0} y={height - 12.0}>{name}</text>
    // The light comes from the left, so a panel is darker the more it faces right, or leans over.
    <rect
      class="shade"
      width={width}
      height={height}
      opacity={max(0.03 - slope * 0.45, 0.0) + lean * 0.5}
    />
  </g>
}

view CoverArt(x: F64, y: F64) {
  <g transform="translate({x} {y})">
    <g class="plate">
      <circle cy="-14" r="22"/>
      <circle cy="-14" r="14"/>
      <path d="M-36 -34 v10 a4 4 0 0 0 8 0 v-10 m-4 0 v40 M31 6 v-40 q7 8 5 22 h-5"/>
    </g>
    <text class="title" y="42">"Menu"</text>
  </g>
}

// Lines that stand for courses, dishes and prices.
view MenuArt(width: F64, height: F64) {
  for row in 0..((height - 48.0) / 11.0).to_int_clamped(0, 60) {
    y = 16 + row * 11
    if row % 5 == 0 {
      <rect class="course" x="12" y={y} width="40" height="5" rx="1"/>
    } else {
      <path
        class="dish"
        d="M12 {y + 2} h{(width - 40.0) * (0.6 + F64(row * 7 % 4) / 10.0)} M{width - 20.0} {y + 2} h8"
      />
    }
  }
}
