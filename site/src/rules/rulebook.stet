// The limits that a setup has to meet. The defaults are a made-up sample, which a team edits.
import ./section { Wire }

pub type Limit = Int where 0 <= it <= 1_000_000, "Enter a whole number from 0 to 1,000,000."

// What the rulebook limits for the robot as a whole.
pub table Measure | label: Str      | unit: Str {
  weight          | "Weight"        | "g"
  length          | "Length"        | "mm"
  width           | "Width"         | "mm"
  height          | "Height"        | "mm"
  reach           | "Reach"         | "mm"
  motors          | "Motors"        | ""
  breakers        | "Breaker total" | "A"
  attachments     | "Attachments"   | ""
}

// A limit is the most that's allowed, so a robot that's exactly at one passes.
pub data Rulebook {
  weight: Limit = 52_000,
  length: Limit = 1200,
  width: Limit = 1000,
  height: Limit = 1350,
  reach: Limit = 300,
  motors: Limit = 12,
  breakers: Limit = 450,
  attachments: Limit = 4,

  // These are the largest breakers that may protect each size of wire.
  awg_10: Limit = 50,
  awg_12: Limit = 40,
  awg_14: Limit = 30,
  awg_16: Limit = 25,
  awg_18: Limit = 20,
  awg_22: Limit = 5,
}

pub fn Rulebook.limit(self, measure: Measure) -> edit Limit {
  match measure {
    :weight => @weight
    :length => @length
    :width => @width
    :height => @height
    :reach => @reach
    :motors => @motors
    :breakers => @breakers
    :attachments => @attachments
  }
}

pub fn Rulebook.largest_breaker(self, wire: Wire) -> edit Limit {
  match wire {
    :awg_10 => @awg_10
    :awg_12 => @awg_12
    :awg_14 => @awg_14
    :awg_16 => @awg_16
    :awg_18 => @awg_18
    :awg_22 => @awg_22
  }
}

expect Measure.all.map(measure => Rulebook {}.limit(measure))
  == [52_000, 1200, 1000, 1350, 300, 12, 450, 4]

expect Wire.all.map(wire => Rulebook {}.largest_breaker(wire)) == [50, 40, 30, 25, 20, 5]
