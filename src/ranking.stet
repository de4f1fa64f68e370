// Keeps the best of the weeks that a search comes across.
import ./kitchen { Menu }

pub data Candidate { score: Int, dinners: Menu }

// `best` has the lowest score first. Of two weeks that tie, the one that was offered first wins.
pub type Ranking { pub readonly capacity: Int, pub readonly best: List<Candidate> }
  where capacity >= 1
  claim every j, later in @best {
    every i in 0..j { @best[i].score <= later.score }
  }

pub fn Ranking.new(capacity: Int) -> Ranking { Ranking { capacity, best: [] } }

// Returns the score that a week has to get below to be kept.
pub fn Ranking.cutoff(self) -> Int {
  if @best.size < @capacity { Int.max_value() } else { @best[@capacity - 1].score }
}

// The same dinners on other nights don't count as another week. Each week has to be offered with
// the score of its best order, so that a repeat can only be among the ties.
pub fn Ranking.offer(edit self, candidate: Candidate) {
  // The best score so far is never lost.
  claim if candidate.score < Int.max_value() {
    not @best.is_empty() and @best[0].score <= candidate.score
  }

  claim if (old @best).first() is some(first) {
    not @best.is_empty() and @best[0].score <= first.score
  }

  claim every each in @best { each == candidate or (old @best).has(each) }

  if candidate.score >= @cutoff() { return }
  is_known = @best.any(other => {
    other.score == candidate.score and other.dinners.all(dinner => candidate.dinners.has(dinner))
  })

  if is_known { return }
  @best.insert(@best.partition_point(other => other.score <= candidate.score), candidate)
  @best.truncate(@capacity)
}

test "a ranking keeps the lowest scores, earliest first, and each set of dinners once" {
  var ranking = Ranking(3)
  ranking.offer(Candidate { score: 9, dinners: [0, 1] })
  ranking.offer(Candidate { score: 5, dinners: [0, 2] })
  ranking.offer(Candidate { score: 5, dinners: [2, 0] })
  ranking.offer(Candidate { score: 5, dinners: [0, 3] })
  ranking.offer(Candidate { score: 2, dinners: [1, 2] })
  ranking.offer(Candidate { score: 5, dinners: [1, 3] })
  expect ranking.best.map(each => each.dinners) == [[1, 2], [0, 2], [0, 3]]
  expect ranking.cutoff() == 5
}
