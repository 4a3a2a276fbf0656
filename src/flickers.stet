// A flicker is a loss that's too short to start a new fix, or a lone fixed reading that's off the
// spot. Between two pieces that are too short to be stays, it's passed over, as `lost` would be.
import ./criteria { Criteria }
import ./runs { Run, Sample, Source }
import ./trips

// Says of each reading whether it's in a run that lasts `min_stay` without passing over a flicker.
// Those are left as they are, since joining two could hide a leap between them.
pub fn find_unbroken_stays(source: Source, criteria: Criteria) -> List<Bool> {
  claim result.size == source.readings.size

  var is_in_stay = List.filled(source.readings.size, false), run = Run()
  for at in 0..source.readings.size {
    sample = source.sample(at, criteria) else continue
    if run.is_ended_by(sample, criteria) { run = Run() }
    run.add(sample)

    first = run.samples[0]
    if sample.time - first.time < criteria.min_stay { continue }
    if not is_in_stay[first.at] { is_in_stay[first.at..at].fill(true) }
    is_in_stay[at] = true
  }

  is_in_stay
}

// If there's only a flicker at `from`, this returns the sample with which the run goes on.
// `is_in_stay` is from `find_unbroken_stays`.
pub fn pass_over(
  run: Run,
  from: Size,
  source: Source,
  is_in_stay: [Bool],
  criteria: Criteria,
) -> Sample? {
  claim if result is some(back) {
    from <= back.at < source.readings.size
      and source.sample(back.at, criteria) == back
      and run.samples.last() is some(last)
      and last.is_fixed
      and back.is_fixed
      and back.fix == last.fix
      and not last.is_ignored
      and runs.are_flagged(false, from, back.at + 1, source.readings, source.is_ignored)
  }

  last = try run.samples.last()
  if not last.is_fixed or last.is_ignored or is_in_stay[last.at] { return none }

  var has_strayed = false
  for at in from..source.readings.size {
    invariant runs.are_flagged(false, from, at, source.readings, source.is_ignored)

    next = source.sample(at, criteria) else continue
    if not is_in_stay[at] and not run.is_ended_by(next, criteria) { return next }
    if next.is_ignored or trips.shows_trip(source.readings[at], run.centre(), criteria.radius) {
      return none
    }

    if next.is_fixed {
      if has_strayed or run.is_near(next, criteria) { return none }
      has_strayed = true
    } else if is_in_stay[at] and not run.is_near(next, criteria) {
      // A long `min_loss` leaves time for a stop without a fix, which has to keep its notes.
      return none
    }
  }

  none
}
