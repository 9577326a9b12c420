import ../robot { Robot }
import ../section { Pairing }
import ./offers { Item, offers }

pub fn weigh(edit robot: Robot, id: Str, grams: Int, now: Moment) {
  robot.revise(id, now, it => it.grams = grams)
}

pub fn pair(edit robot: Robot, id: Str, pairing: Pairing, now: Moment) {
  robot.revise(id, now, it => it.pairing = copy pairing)
}

pub fn suggested(mine: Robot, theirs: Robot) -> List<Item> {
  offers(mine, theirs).filter(it => it.is_suggested).map(it => it.item)
}
