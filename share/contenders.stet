// The offers that an acceptance rests on. Its question counts the offers in a `Reading`, and its
// answer sends that same Reading back, so that it can't decline an offer that nobody was told of.
import time { Date }
import ./money { Usd }

// A waiting offer in brief. `version` goes up with each change to it.
pub data Contender {
  key id: Text,
  version: Int,
  group: Text,
  dates: List<Date>,
  cash: Usd,
  work: Usd,
}

// The offers that are waiting on some evenings, and how many for each have been withdrawn or
// declined.
pub data Contest { contenders: List<Contender>, ended_counts: List<(Date, Int)> }

// `versions` has each offer that's waiting on any of one offer's evenings, by id, including that
// one. `ended_count` shows an offer that has both come and gone.
pub data Reading { versions: Map<Text, Int> = Map(), ended_count: Int = 0 }

// For an offer that can be accepted, whose `dates` are all among the contest's.
pub fn Contest.reading(self, dates: [Date]) -> Reading {
  wanting = @contenders.filter(contender => contender.dates.any(date => dates.has(date)))
  Reading {
    versions: Map.of(wanting, it => (it.id, it.version)),
    ended_count: @ended_counts.sum(((date, count)) => if dates.has(date) { count } else { 0 }),
  }
}

// How many other offers want any of the same evenings.
pub fn Reading.other_count(self) -> Int { @versions.size - 1 }
