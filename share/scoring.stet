// How a run is scored against its prediction, and how the scores are ranked.
//
// `predicted` has the time that a runner predicted for each section of the course. `passed` has
// how long after their own start they passed each checkpoint, or none where they weren't timed.
import ./clock { Seconds, StartSeconds }

// Takes a runner's times on the race clock, and counts them from their start instead.
pub fn since_start(on_clock: [Seconds?], start: StartSeconds) -> List<Seconds?> {
  claim result.size == on_clock.size
  claim every i in 0..on_clock.size {
    if on_clock[i] is some(time) { result[i] == time - start } else { result[i] is none }
  }

  on_clock.map(time => {
    time.map(it => Seconds.of(it - start) else panic("a time is after its runner's start"))
  })
}

// A stretch between two of a runner's recorded times. It covers the course's sections from `first`
// through `last`, which is more than one if a checkpoint was missed.
pub data Stretch { first: Size, last: Size, predicted: Int, actual: Int }

// This is negative if they were faster than they predicted.
pub fn Stretch.difference(self) -> Int { @actual - @predicted }

pub fn Stretch.missed(self) -> Int { @last - @first }

// Splits a run into stretches, up to the last checkpoint that the runner was timed at.
pub fn stretches(predicted: [Seconds], passed: [Seconds?]) -> List<Stretch> {
  require predicted.size == passed.size

  // Each recorded time ends one stretch, and each stretch begins where the one before it ends.
  claim result.size == passed.count(time => time is not none)
  claim if result.size > 0 { result[0].first == 0 }
  claim every i in 1..result.size { result[i].first == result[i - 1].last + 1 }
  claim every stretch in result { is_as_run(stretch, predicted, passed) }

  // For a finisher, no second of the run or of the prediction is lost or counted twice.
  claim if passed.size > 0 and passed[passed.size - 1] is some(finish) {
    result.sum(stretch => stretch.actual) == finish
      and result.sum(stretch => stretch.predicted) == predicted.sum()
  }

  var found = List<Stretch>(), first: Size = 0, began = 0
  for last, time in passed {
    invariant first <= last and every i in first..last { passed[i] is none }
    invariant if first == 0 { began == 0 } else { passed[first - 1] == began }

    // The stretches so far are right, and cover the run up to `first`.
    invariant every stretch in found { is_as_run(stretch, predicted, passed) }
    invariant found.sum(stretch => stretch.actual) == began
    invariant found.sum(stretch => stretch.predicted) == predicted[..first].sum()

    ended = time else continue
    found.push(Stretch {
      first,
      last,
      predicted: predicted[first..last + 1].sum(),
      actual: ended - began,
    })

    (first, began) = (last + 1, ended)
  }

  found
}

// A stretch runs from the start or a recorded time to the very next recorded time, and is compared
// with the predictions for all of the sections between them.
spec fn is_as_run(stretch: Stretch, predicted: [Seconds], passed: [Seconds?]) -> Bool {
  stretch.first <= stretch.last < passed.size
    and passed.size == predicted.size
    and (every i in stretch.first..stretch.last { passed[i] is none })
    and stretch.predicted == predicted[stretch.first..stretch.last + 1].sum()
    and passed[stretch.last] is some(ended)
    and if stretch.first == 0 {
      stretch.actual == ended
    } else {
      passed[stretch.first - 1] is some(began) and stretch.actual == ended - began
    }
}

pub fn total_error(run: [Stretch]) -> Int {
  claim result == run.sum(stretch => (stretch.actual - stretch.predicted).abs())

  // Being fast in one stretch never cancels any of being slow in another.
  claim result
    == run.sum(stretch => max(0, stretch.actual - stretch.predicted))
      + run.sum(stretch => max(0, stretch.predicted - stretch.actual))
  claim (result == 0) == (every stretch in run { stretch.actual == stretch.predicted })

  var total = 0
  for stretch in run { total += stretch.difference().abs() }
  total
}

// One runner's race.
pub data Run { predicted: List<Seconds>, passed: List<Seconds?>, is_disqualified: Bool }
  where predicted.size == passed.size

pub fn Run.finish(self) -> Seconds? { try @passed.last() }

// Only a finisher has a score, or else stopping early would be a way to win.
pub fn Run.score(self) -> Int? {
  claim (result is not none)
    == (not @is_disqualified and @passed.size > 0 and @passed[@passed.size - 1] is not none)
  claim if result is some(total) { total == total_error(stretches(@predicted, @passed)) }

  if @is_disqualified or @finish() is none { return none }
  total_error(stretches(@predicted, @passed))
}

// Returns the place of each score. Equal scores share a place, and the next is skipped.
pub fn places(scores: [Int?]) -> List<Int?> {
  claim result.size == scores.size
  claim every i in 0..scores.size {
    if scores[i] is some(own) {
      result[i] == 1 + scores.filter_map(it => it).count(other => other < own)
    } else {
      result[i] is none
    }
  }

  // Nobody is placed level with or behind someone who predicted worse.
  claim every i in 0..scores.size {
    every j in 0..scores.size {
      if scores[i] is some(better) and scores[j] is some(worse) and better < worse {
        result[i] is some(ahead) and result[j] is some(behind) and ahead < behind
      }
    }
  }

  in_order = scores.filter_map(it => it).sorted()
  scores.map(score => score.map(own => 1 + count_below(in_order, own)))
}

fn count_below(in_order: [Int], own: Int) -> Int {
  proved require every i in 0..in_order.size {
    every j in i..in_order.size { in_order[i] <= in_order[j] }
  }

  claim result == in_order.count(other => other < own)

  in_order.partition_point(other => other < own)
}
