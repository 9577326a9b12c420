import ./sample { sample_robot }
import ./setup { Letter }

fn amounts(letters: [Letter]) -> List<Int> {
  built = assemble(sample_robot(), Setup.of(letters))
  Measure.all.map(measure => built.amount(measure))
}

expect amounts([]) == [31_450, 760, 700, 240, 0, 4, 170, 0]

// The intake reaches forward and the hopper reaches left.
expect amounts([:a, :e]) == [31_450 + 4820 + 2730, 760 + 280, 700 + 130, 620, 280, 7, 250, 2]

test "a shared part counts once, whether one attachment needs it or two do" {
  expect amounts([:c]) == [31_450 + 6210 + 2380, 950, 700, 1290, 190, 6, 230, 1]
  expect amounts([:c, :d]) == [31_450 + 6210 + 3975 + 2380, 1190, 700, 1290, 240, 7, 260, 2]
}

test "reaches on one side overlap, and reaches on opposite sides add up" {
  expect amounts([:a, :d])[Int(Measure.length)] == 760 + 280
  expect amounts([:a, :c])[Int(Measure.length)] == 760 + 280 + 190
}
