// Draws a setup to scale, inside the dashed box that the rulebook allows.
import ../drawing { Layout, Rect, bracing, floor, lay_out, side }
import ../rules/assembly { Assembly, assemble }
import ../rules/robot { Robot }
import ../rules/rulebook { Measure }
import ../rules/section { Mount, Section }
import ../rules/setup { Setup }
import ../words
import ./tags { color_of }

pub view Blueprint(robot: Robot, setup: Setup) {
  live built = assemble(robot, setup)
  live layout = lay_out(robot, @built)

  <div class="blueprint on-blueprint">
    if robot.frame.length is none or robot.frame.width is none {
      <p>"The robot is drawn here once the base has a length and a width."</p>
    } else {
      <TopView robot={robot} built={@built} layout={@layout}/>
      <SideView robot={robot} built={@built} layout={@layout}/>
    }
  </div>
}

view TopView(robot: Robot, built: Assembly, layout: Layout) {
  outline = layout.outline

  <svg viewBox="0 0 {side} {side}" role="img" aria-label="The robot from above">
    <text class="caption" x="12" y="18">"FROM ABOVE · FRONT →"</text>
    <Shape class="limit" at={layout.limit}/>
    <Shape class="frame" at={layout.frame}/>
    for piece in built.pieces {
      <g class="piece" data-piece={color_of(piece.role)}>
        for i, arm in layout.arms(piece) key i { <Shape class="arm" at={arm}/> }
      </g>
    }
    for mount in Mount.all {
      <Plate built={built} mount={mount} at={layout.plate(mount)}/>
    }
    <Dimension
      robot={robot}
      built={built}
      measure={:length}
      from={outline.left}
      to={outline.right}
    />
    <Dimension robot={robot} built={built} measure={:width} from={outline.top} to={outline.bottom}/>
  </svg>
}

view Plate(built: Assembly, mount: Mount, at: Rect) {
  live users = built.pieces.filter(piece => piece.facts.mounts.has(mount))
  live is_offered = built.frame.mounts.has(mount)

  if @users.first() is some(user) {
    <g
      class="mount"
      class.clash={@users.size > 1 or not @is_offered}
      data-piece={color_of(user.role)}
    >
      <Shape at={at}/>
      <text x={at.center_x()} y={at.center_y()}>{@users.map(mark_of).join("+")}</text>
    </g>
  } else if @is_offered {
    <circle class="hole" cx={at.center_x()} cy={at.center_y()} r="3"/>
  }
}

fn mark_of(piece: Section) -> Text { piece.letter()?.label else "•" }

view SideView(robot: Robot, built: Assembly, layout: Layout) {
  (frame, radius) = (layout.frame, layout.wheel_radius())

  <svg viewBox="0 0 {side} {side}" role="img" aria-label="The robot from the side">
    <text class="caption" x="12" y="18">"FROM THE SIDE"</text>
    <Shape class="limit" at={Rect { ..layout.limit, top: layout.ceiling, bottom: floor }}/>
    for piece in built.pieces { <Tower piece={piece} layout={layout}/> }
    <Shape
      class="bumper"
      at={Rect { ..frame, top: floor - 2 * radius - 3, bottom: floor - radius }}
    />
    for i, x in [frame.left + 2 * radius, frame.center_x(), frame.right - 2 * radius] key i {
      <circle class="wheel" cx={x} cy={floor - radius} r={radius}/>
    }
    <line class="floor" x1="24" y1={floor} x2={side - 12} y2={floor}/>
    <Dimension robot={robot} built={built} measure={:height} from={layout.top} to={floor}/>
    <text class="caption note" x={side - 12} y={side - 14}>"DASHED BOX: SIZE LIMIT"</text>
  </svg>
}

view Tower(piece: Section, layout: Layout) {
  tower = layout.tower(piece)

  <g class="piece" data-piece={color_of(piece.role)}>
    <Shape class="arm" at={tower}/>
    for i, boom in layout.booms(piece) key i { <Shape class="boom" at={boom}/> }
    if piece.letter() is some(letter) {
      <polyline points={bracing(tower)}/>
      <circle cx={tower.center_x()} cy={tower.top + 12} r="9"/>
      <text x={tower.center_x()} y={tower.top + 12}>{letter.label}</text>
    }
  </g>
}

// The length is written along the bottom. The others are turned to run up the left edge.
view Dimension(robot: Robot, built: Assembly, measure: Measure, from: Int, to: Int) {
  amount = built.amount(measure)
  (start, end, y) = if measure == :length { (from, to, side - 24) } else { (-to, -from, 24) }

  <g
    class="dimension"
    class.over={amount > robot.rulebook.limit(measure)}
    transform="rotate({if measure == :length { 0 } else { -90 }})"
  >
    <path d="M{start} {y - 4}v8m0 -4H{end}m0 -4v8"/>
    <text x={(start + end) / 2} y={if measure == :length { y + 12 } else { y - 11 }}>
      {words.quantity(measure, amount)}
    </text>
  </g>
}

view Shape(at: Rect, ...rect) {
  <rect x={at.left} y={at.top} width={at.width()} height={at.height()} rx="3" .../>
}
