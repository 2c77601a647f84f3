// Where the treats stand on one day, and how they're moved overnight.
import random { Rng }
import ./floor_plan { candy_aisle, treat_place, treat_spots }
import ./geometry { Point }
import ./goods { Treat }

const fewest_moves = 8
const fewest_in_candy_aisle = 4

// With nothing moved, this is the store of a single trip.
pub data Layout { moved: Map<Treat, Point> = Map() }

pub fn Layout.place(self, treat: Treat) -> Point { @moved.get(treat) else treat_place(treat) }

fn Layout.is_empty_at(self, spot: Point) -> Bool { Treat.all.all(it => @place(it) != spot) }

spec fn Layout.has_room_at(self, spot: Point) -> Bool {
  treat_spots.has(spot) and every treat: Treat { @place(treat) != spot }
}

// At most four treats are held back for the candy aisle, so there are always ten that can move.
pub fn Layout.after_a_night(self, edit rng: Rng) -> Layout {
  // A treat stays where it is, or moves to one of the treats' spots that was empty.
  claim every treat: Treat {
    result.place(treat) == @place(treat) or @has_room_at(result.place(treat))
  }

  var next = copy self, moves_left = fewest_moves + rng.below(3)
  var empty = treat_spots.filter(spot => @is_empty_at(spot))
  rng.shuffle(edit empty)
  for treat in rng.sample(Treat.all, Treat.all.size) {
    invariant every spot in empty { @has_room_at(spot) }
    invariant every it: Treat { next.place(it) == @place(it) or @has_room_at(next.place(it)) }

    if moves_left == 0 { break }
    others = Treat.all.count(it => it != treat and candy_aisle.has(next.place(it)))
    found = empty.find_where(spot => others >= fewest_in_candy_aisle or candy_aisle.has(spot))
    next.moved[treat] = empty.remove(found else continue)
    moves_left -= 1
  }

  next
}
