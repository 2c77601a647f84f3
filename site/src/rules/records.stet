// The best trip so far in each mood.
import json { Json }
import ./temper { Mood }

pub type StarCount = Int where 1 <= it <= 5

pub data Record { mood: Mood, stars: StarCount, ticks: Size }
pub Record is Json

// A higher rank is better. Stars come first, and the time is negated since less of it is better.
fn Record.rank(self) -> (Int, Int) { (@stars, -@ticks) }

pub data Records { bests: List<Record> = [] }
pub Records is Json

pub fn Records.best(self, mood: Mood) -> Record? {
  claim (result is none) == not @bests.any(it => it.mood == mood)
  claim if result is some(best) { best.mood == mood and @bests.has(best) }

  @bests.first_where(it => it.mood == mood)
}

// Keeps a trip if it has more stars than the best, or as many in less time, and says whether it
// did.
pub fn Records.offer(edit self, record: Record) -> Bool {
  claim result == match old @best(record.mood) {
    none => true
    some(best) =>
      record.stars > best.stars or (record.stars == best.stars and record.ticks < best.ticks)
  }

  claim if result { @best(record.mood) == record } else { identical(self, old self) }

  // A trip in one mood never costs the player a record in another.
  claim every kept in old @bests { kept.mood == record.mood or @bests.has(kept) }

  if @best(record.mood) is some(best) and record.rank() <= best.rank() { return false }
  @bests.retain(it => it.mood != record.mood)
  @bests.push(record)
  true
}
