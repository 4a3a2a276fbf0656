// What stays true of the spells, and of the one that's growing, as the log is cut up.
part of cutting

// Whether the spells are in order and true to the log, and leave no position out.
spec fn is_cut(
  spells: [Spell],
  readings: [Reading],
  numbers: [Int],
  is_ignored: [Bool],
  min_stay: Duration,
) -> Bool {
  are_in_order(spells)
    and every spell in spells { is_logged(spell, readings, min_stay) }
    and every spell in spells { has_ends(spell, readings, numbers) }
    and every spell in spells { is_flagged(spell, readings, is_ignored) }
    and every at, reading in readings {
      reading.position is none or any spell in spells { spell.first <= at <= spell.last }
    }
}

// Whether both ends of the spell have its fix's number.
spec fn has_ends(spell: Spell, readings: [Reading], numbers: [Int]) -> Bool {
  spell.first <= spell.last < readings.size
    and numbers.size == readings.size
    and numbers[spell.first] == spell.fix
    and numbers[spell.last] == spell.fix
}

spec fn is_sample(sample: Sample, readings: [Reading], numbers: [Int]) -> Bool {
  sample.at < readings.size
    and numbers.size == readings.size
    and sample.time == readings[sample.at].time
    and sample.fix == numbers[sample.at]
    and sample.is_fixed == (readings[sample.at].status is :fixed)
    and readings[sample.at].position == sample.position
}

// Whether the samples are alike. If they aren't fixed, nor is any position from the first of them
// up to `end`.
spec fn is_run(samples: [Sample], readings: [Reading], numbers: [Int], end: Int) -> Bool {
  if samples.size == 0 { return true }

  (first, last) = (samples[0], samples[samples.size - 1])
  last.at < end <= readings.size
    and every sample in samples {
      is_sample(sample, readings, numbers)
        and first.at <= sample.at <= last.at
        and sample.fix == first.fix
        and sample.is_fixed == first.is_fixed
    }
    and every at in first.at..end {
      first.is_fixed or readings[at].position is none or readings[at].status is not :fixed
    }
}

// Whether the spell is ignored just if its positions are, and is otherwise as it was cut.
spec fn is_flagged(spell: Spell, readings: [Reading], is_ignored: [Bool]) -> Bool {
  are_flagged(spell.is_ignored, spell.first, spell.last + 1, readings, is_ignored)
    and not spell.stands_for_a_stay
    and spell.slip is none
}

spec fn is_flagged_run(
  samples: [Sample],
  readings: [Reading],
  is_ignored: [Bool],
  end: Int,
) -> Bool {
  samples.size == 0
    or (are_flagged(samples[0].is_ignored, samples[0].at, end, readings, is_ignored)
      and every sample in samples { sample.is_ignored == samples[0].is_ignored })
}
