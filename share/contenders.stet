// The offers that a decision about some evenings rests on. An acceptance says how they stood when
// they were read, so that it can't decline one that nobody saw.
import time { Date }
import ./money { Usd }

// A waiting offer in brief. `version` goes up with each change to it.
pub data Contender {
  key id: Text,
  version: Int,
  group: Text,
  dates: List<Date>,
  cash: Usd,
  work: Usd,
}

// `versions` has each offer that's waiting on any of the evenings, by id. `ended_count` goes up
// when one is withdrawn or declined, so it shows an offer that has both come and gone.
pub data Reading { versions: Map<Text, Int> = Map(), ended_count: Int = 0 }

// `contenders` may have other evenings' offers too.
pub fn reading_of(contenders: [Contender], dates: [Date], ended_count: Int) -> Reading {
  wanting = contenders.filter(contender => contender.dates.any(date => dates.has(date)))
  Reading { versions: Map.of(wanting, it => (it.id, it.version)), ended_count }
}
