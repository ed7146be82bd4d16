// Lines up the hourly time axis of a 165-year run in the built package, from counts to counts.
import modelcal { Pairing, Timestamp, Units }
import ./checking { check }

fn main() {
  units = Units.parse(:day_360, "hours since 1850-01-01")
  new_units = Units.parse(:proleptic_gregorian, "hours since 1850-01-01")
  var steps = List<Timestamp>()
  for count in 0..59_400 * 24 { steps.push(units.decode(count)) }

  for pairing in Pairing.all {
    started = Clock.monotonic()
    aligned = modelcal.align_lossy(steps, :proleptic_gregorian, pairing, fill: true)
    check(Clock.monotonic() - started < 10s, "lining up should take seconds at most")
    check(aligned.steps.size == 60_265 * 24, "there should be a step for every Gregorian hour")
    for count, step in aligned.steps {
      check(new_units.encode(step.time) == count, "a step is out of place")
      check(step.source % 24 == count % 24, "a step takes its data from another time of day")
    }
  }
}
