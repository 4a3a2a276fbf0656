// Cuts the log into spells. Ignored positions make spells of their own.
import ./criteria { Criteria }
import ./fixes
import ./flickers
import ./ignoring
import ./receiver_log { Reading, is_in_order }
import ./runs { Run, Sample, Source, are_flagged }
import ./spells { Spell, are_in_order, are_untouched, is_clear_of, is_logged }
import ./spells { change_only_at_fresh_starts, span_no_fresh_start }
import ./stretches { Stretch }

part proofs/runs

pub fn find(readings: [Reading], criteria: Criteria, ignored: [Stretch] = []) -> List<Spell> {
  proved require is_in_order(readings)
  claim are_in_order(result)
  claim every spell in result { is_logged(spell, readings, criteria.min_stay) }

  // No position is left out.
  claim every at, reading in readings {
    reading.position is none or any spell in result { spell.first <= at <= spell.last }
  }

  // An ignored position is only ever in an ignored spell, which isn't usable.
  claim every spell in result { spell.is_ignored != is_clear_of(spell, ignored, readings) }
  claim every spell in result {
    not spell.is_usable() or is_clear_of(spell, ignored, readings)
  }

  claim if ignored.is_empty() { are_untouched(result) }

  // A good fix is never taken for a slip.
  claim every spell in result {
    if spell.is_usable() { spell.is_anchor(criteria) }
  }

  claim change_only_at_fresh_starts(result, readings, criteria.min_loss)

  // And one number never reaches across a fresh start, within a spell or from one to another.
  claim span_no_fresh_start(result, readings, criteria.min_loss)

  // The fixes are numbered from the whole log. Otherwise a stretch could hide a reset, or join two
  // flickers into one long loss.
  numbers = fixes.number(readings, criteria.min_loss)
  is_ignored = stretches.cover(ignored, readings)
  pieces = cut(Source { readings, numbers, is_ignored }, criteria)
  prove change_only_at_fresh_starts(pieces, readings, criteria.min_loss)
  prove span_no_fresh_start(pieces, readings, criteria.min_loss)
  if not pieces.any(piece => piece.is_ignored) { return pieces }

  nothing_ignored = List.filled(readings.size, false)
  undivided = cut(Source { readings, numbers, is_ignored: nothing_ignored }, criteria)
  ignoring.mark(pieces, undivided, readings, criteria)
}

fn cut(source: Source, criteria: Criteria) -> List<Spell> {
  spec readings = source.readings
  proved require is_in_order(readings) and source.numbers.is_sorted()
  claim is_cut(result, readings, source.numbers, source.is_ignored, criteria.min_stay)

  is_in_stay = flickers.find_unbroken_stays(source, criteria)
  var spells = List<Spell>(), run = Run(), at = 0
  while at < source.readings.size {
    invariant 0 <= at <= readings.size and are_in_order(spells)
    invariant every spell in spells { is_logged(spell, readings, criteria.min_stay) }
    invariant every spell in spells { has_ends(spell, readings, source.numbers) }
    invariant every spell in spells { is_flagged(spell, readings, source.is_ignored) }
    invariant is_run(run.samples, readings, source.numbers, at)
    invariant is_flagged_run(run.samples, readings, source.is_ignored, at)
    invariant every spell in spells { run.samples.size > 0 and spell.last < run.samples[0].at }
    invariant every done in 0..at {
      readings[done].position is none
        or (run.samples.size > 0
          and run.samples[0].at <= done <= run.samples[run.samples.size - 1].at)
        or any spell in spells { spell.first <= done <= spell.last }
    }

    if source.sample(at, criteria) is some(sample) {
      is_edge_of_stay = run.samples.last() is some(last) and is_in_stay[last.at] != is_in_stay[at]
      if not is_edge_of_stay and not run.is_ended_by(sample, criteria) {
        run.add(sample)
      } else if flickers.pass_over(run, at, source, is_in_stay, criteria) is some(back) {
        run.add(back)
        at = back.at
      } else {
        spells.push(run.spell(criteria))
        run = Run()
        run.add(sample)
      }
    }

    at += 1
  }

  if not run.samples.is_empty() { spells.push(run.spell(criteria)) }

  // Taking these parts of `is_cut` one at a time keeps the proof quick.
  prove are_in_order(spells)
  prove every spell in spells { is_logged(spell, readings, criteria.min_stay) }
  spells
}
