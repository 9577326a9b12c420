import ./rules/rulebook { Rulebook }
import ./rules/sample { sample_robot }
import ./rules/section { Facts, Reach }
import ./rules/setup { Letter, Setup }

// With a height limit of 1,320 mm, one unit of the drawing is 5 mm.
fn laid_out(letters: [Letter]) -> Layout {
  var robot = sample_robot()
  robot.set_rulebook(Rulebook { height: 1320 }, Clock.now())
  lay_out(robot, assemble(robot, Setup.of(letters)))
}

fn piece(id: Str) -> Section {
  sample_robot().section(id) else panic("the sample has this piece")
}

test "the robot is centered in its limits, with its front to the right and its left at the top" {
  layout = laid_out([:a, :c, :e])
  expect layout.limit == Rect { left: 50, top: 70, right: 290, bottom: 270 }
  expect layout.outline == Rect { left: 47, top: 87, right: 293, bottom: 253 }
  expect layout.frame == Rect { left: 47 + 38, top: 87 + 26, right: 293 - 56, bottom: 253 }
  expect (layout.top, layout.ceiling) == (floor - 258, floor - 264)

  expect layout.plate(:front_left) == Rect { left: 192, top: 117, right: 232, bottom: 155 }
  expect layout.arms(piece("intake")).map(arm => arm.right) == [layout.outline.right]
  expect layout.booms(piece("climber")).map(boom => boom.left) == [layout.outline.left]
  expect layout.arms(piece("hopper")).map(arm => arm.top) == [layout.outline.top]
  expect layout.booms(piece("hopper")).is_empty()
  expect layout.tower(piece("hopper")).top == floor - 124
}

test "any robot fits on the sheet, with no shape inside out" (robot: Robot, setup: Setup) {
  built = assemble(robot, setup)
  layout = lay_out(robot, built)
  expect layout.outline.left >= 0 and layout.outline.bottom <= side and layout.top >= 0
  for it in built.pieces {
    for shape in layout.arms(it) + layout.booms(it) + [layout.tower(it), layout.frame] {
      expect shape.width() >= 0 and shape.height() >= 0
    }
  }
}

test "a piece that reaches a little from a frame with no size yet isn't inside out" {
  var robot = Robot()
  robot.describe("base", Facts { height: 1000, reach: Reach { front: 7 } }, Clock.now())
  expect lay_out(robot, assemble(robot, Setup.of([]))).frame.width() >= 0
}
