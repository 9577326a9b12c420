// Lays out the blueprint: the robot from above and from its right side, facing right in both.
import ./rules/assembly { Assembly, assemble }
import ./rules/robot { Robot }
import ./rules/rulebook { Measure }
import ./rules/section { Mount, Section }

// Each view is a square with this side, in the drawing's own units.
pub const side = 340

const middle = side / 2
const room = 264  // The rest of the square is for the dimension lines.

pub const floor = middle + room / 2

pub data Rect { left: Int, top: Int, right: Int, bottom: Int }

pub fn Rect.width(self) -> Int { @right - @left }
pub fn Rect.height(self) -> Int { @bottom - @top }
pub fn Rect.center_x(self) -> Int { (@left + @right) / 2 }
pub fn Rect.center_y(self) -> Int { (@top + @bottom) / 2 }

// `span` is how many millimeters fit across a view. `frame` is where the frame is, seen from above.
pub data Layout { span: Int, frame: Rect, outline: Rect, limit: Rect, top: Int, ceiling: Int }

// The scale suits the robot with everything on it, so it stays the same from one setup to the next.
pub fn lay_out(robot: Robot, built: Assembly) -> Layout {
  rules = robot.rulebook
  whole = assemble(robot, robot.everything())
  sizes = [Measure.length, :width, :height]
  largest = max(sizes.map(size => whole.amount(size)).max() else 0, 1)

  // A limit that's far beyond the robot runs off the sheet, or the robot would be a speck.
  span = (sizes.map(size => rules.limit(size)).max() else 0).clamp(largest, 2 * largest)

  outline = centered(span, built.amount(:length), built.amount(:width))
  left = outline.left + scaled(span, built.most(it => it.reach.rear))
  top = outline.top + scaled(span, built.most(it => it.reach.left))
  Layout {
    span,
    outline,
    frame: Rect {
      left,
      top,
      right: left + scaled(span, robot.frame.length else 0),
      bottom: top + scaled(span, robot.frame.width else 0),
    },
    limit: centered(span, rules.length, rules.width),
    top: floor - scaled(span, built.amount(:height)),
    ceiling: floor - scaled(span, rules.height),
  }
}

fn scaled(span: Int, millimeters: Int) -> Int { millimeters * room / span }

fn centered(span: Int, length: Int, width: Int) -> Rect {
  (x, y) = (scaled(span, length) / 2, scaled(span, width) / 2)
  Rect { left: middle - x, top: middle - y, right: middle + x, bottom: middle + y }
}

// The frame is divided in nine, and a mount's plate is the middle of its ninth.
pub fn Layout.plate(self, mount: Mount) -> Rect {
  (across, down) = (@frame.width(), @frame.height())
  Rect {
    left: @frame.right - across * (mount.row * 10 + 9) / 30,
    top: @frame.top + down * (mount.column * 10 + 1) / 30,
    right: @frame.right - across * (mount.row * 10 + 1) / 30,
    bottom: @frame.top + down * (mount.column * 10 + 9) / 30,
  }
}

// The box round all of a piece's mounts. One that has none is drawn at the center.
fn Layout.footprint(self, piece: Section) -> Rect {
  var box = @plate(piece.facts.mounts.first() else :center)
  for mount in piece.facts.mounts {
    plate = @plate(mount)
    box = Rect {
      left: min(box.left, plate.left),
      top: min(box.top, plate.top),
      right: max(box.right, plate.right),
      bottom: max(box.bottom, plate.bottom),
    }
  }

  box
}

// Seen from above, an arm runs from a piece's mounts to each tip that it has outside the frame.
pub fn Layout.arms(self, piece: Section) -> List<Rect> {
  (box, reach) = (@footprint(piece), piece.facts.reach)
  var arms = List<Rect>()
  if reach.front > 0 {
    arms.push(Rect { ..box, left: box.right, right: @frame.right + scaled(@span, reach.front) })
  }

  if reach.rear > 0 {
    arms.push(Rect { ..box, left: @frame.left - scaled(@span, reach.rear), right: box.left })
  }

  if reach.left > 0 {
    arms.push(Rect { ..box, top: @frame.top - scaled(@span, reach.left), bottom: box.top })
  }

  if reach.right > 0 {
    arms.push(Rect { ..box, top: box.bottom, bottom: @frame.bottom + scaled(@span, reach.right) })
  }

  arms
}

pub fn Layout.wheel_radius(self) -> Int { @frame.width() / 13 }

// Seen from the side, a piece is a tower that stands on the wheels' axles.
pub fn Layout.tower(self, piece: Section) -> Rect {
  box = if piece.role == :base { @frame } else { @footprint(piece) }
  top = floor - scaled(@span, piece.facts.height else 0)
  Rect { ..box, top, bottom: max(top, floor - @wheel_radius()) }
}

// Seen from the side, only the arms that reach forward or back show.
pub fn Layout.booms(self, piece: Section) -> List<Rect> {
  (tower, box) = (@tower(piece), @footprint(piece))
  top = tower.top + tower.height() / 4
  lengthwise = @arms(piece).filter(arm => arm.left != box.left or arm.right != box.right)
  lengthwise.map(arm => Rect { ..arm, top, bottom: top + 10 })
}

// The corners of the zigzag that braces a tower, from its top down.
pub fn bracing(tower: Rect) -> Text {
  bays = max(1, tower.height() / 26)
  corners = List.filled_by(bays + 1, i => {
    "{if i % 2 == 0 { tower.left } else { tower.right }},{tower.top + tower.height() * i / bays}"
  })

  corners.join(" ")
}
