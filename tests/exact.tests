// Compares every figure that a heap gives with the plain collector's.
import pretenure { BandReport, Percent, Report, Settings, SiteReport }
import random

import ./model { Run, Step, Tuning, marked_steps, random_steps, register_count }
import ./plain_heap { PlainHeap }
import ./plain_band { PlainBand }

fn expect_same_report(report: Report, plain: PlainHeap) {
  expect report.totals == plain.totals
  expect report.old_bytes == plain.old_bytes()
  expect report.sites.size == plain.sites.size
  for number, site in report.sites {
    expect site.name == "site {number}"
    bands = plain.sites[number]
    expect_same_band(small_band(site), bands[0])
    expect site.small_bytes == plain.greatest_size(0)

    listed = List.filled_by(bands.size - 1, n => n + 1).filter(n => bands[n].batch.samples > 0)
    expect site.larger_bands.size == listed.size
    for at, band in site.larger_bands {
      expect band.least_size == plain.greatest_size(listed[at] - 1) + 1
      expect band.greatest_size == plain.greatest_size(listed[at])
      expect_same_band(band, bands[listed[at]])
    }
  }
}

fn small_band(site: SiteReport) -> BandReport {
  SiteReport { small_bytes, placement, is_mixed, switches, tally, callers, .. } = site
  BandReport {
    least_size: 0,
    greatest_size: small_bytes,
    placement,
    is_mixed,
    switches,
    tally,
    callers,
  }
}

fn expect_same_band(band: BandReport, plain: PlainBand) {
  expect band.placement == plain.usual_placement() and band.switches == plain.switches
  expect band.is_mixed
    == plain.callers.any((caller, _) => plain.placement(caller) != band.placement)
  expect band.tally.samples == plain.batch.samples and band.tally.survivors == plain.batch.survivors
  expect band.callers.size == plain.callers.size
  for number, batch in plain.callers {
    caller = band.callers.first_where(each => each.name == "caller {number}")
      else panic("a caller is missing")
    expect caller.placement == plain.placement(number)
    expect caller.tally.samples == batch.samples and caller.tally.survivors == batch.survivors
  }
}

fn expect_same_figures(steps: [Step], settings: Settings) {
  var run = Run.new(settings), plain = PlainHeap.new(settings)
  for step in steps {
    run.step(step)
    plain.step(step)
    for register in 0..register_count {
      expect run.heap.is_old(run.held[register]) == plain.is_old(register)
    }

    if step is :collect_young | :collect_all { expect_same_report(run.heap.report(), plain) }
  }

  expect_same_report(run.heap.report(), plain)
  run.compare()
  _ = run.finish()
}

// Builds lists of records with texts, so that long stretches of old memory live or die together.
// Now and then it drops a text, changes an earlier record or starts a new list.
fn list_steps(seed: Int, records: Size) -> List<Step> {
  (first, last, record, text, cursor, earlier) = (0, 1, 2, 3, 4, 5)
  var rng = random.new(seed), steps = List<Step>()
  for number in 0..records {
    texts = if rng.below(100) == 0 { 69 } else { rng.below(5) }
    steps.push(:allocate_wide(record, 0, 0, 1 + texts, 0))
    for index in 1..=texts {
      steps.push(
        :allocate_wide(text, 1, 0, 0, rng.below(if rng.below(10) == 0 { 1201 } else { 41 }))
      )
      if rng.below(30) > 0 { steps.push(:store(record, u8(index), text)) }
    }

    if number == 0 or rng.below(60) == 0 {
      steps.extend([
        :duplicate(earlier, first),
        :duplicate(first, record),
        :duplicate(cursor, record),
      ])
    } else {
      steps.push(:store(last, 0, record))
    }

    steps.push(:duplicate(last, record))
    match rng.below(100) {
      0..=29 => steps.push(:follow(cursor, 0))
      30..=33 => steps.push(:store(cursor, 1, text))
      34..=35 => steps.push(:store(record, 1, rng.below(register_count)))
      36..=37 => steps.push(:collect_all)
      else => {}
    }
  }

  steps.push(:collect_all)
  steps
}

test "a program gets the plain collector's figures" (steps: List<Step>, tuning: Tuning) {
  expect_same_figures(steps, tuning.settings())
}

test "a long program gets the plain collector's figures" (seed: Int, tuning: Tuning) {
  expect_same_figures(random_steps(seed, 2000), tuning.settings())
}

test "a program that marks objects as lasting gets the plain collector's figures" (
  seed: Int,
  tuning: Tuning,
  percent: Percent,
) {
  expect_same_figures(marked_steps(seed, 2000, percent), tuning.settings())
}

test "a program that builds long lists gets the plain collector's figures" (
  seed: Int,
  young_bytes: u16,
  small_bytes: u16,
  gap_bytes: u16,
  interval: u8,
  learns: Bool,
) {
  settings = Settings {
    young_bytes: 1 + Int(young_bytes),
    small_bytes: 1 + Int(small_bytes),
    gap_bytes: 1 + Int(gap_bytes),
    sample_interval: 1 + Int(interval) / 8,
    min_samples: 1,
    learns,
    seed,
  }

  expect_same_figures(list_steps(seed, 300), settings)
}

test "a program whose objects are spread over many bands gets the plain collector's figures" (
  seed: Int,
  interval: u8,
  gap_bytes: u16,
) {
  settings = Settings {
    young_bytes: 2048,
    sample_interval: 1 + Int(interval),
    min_samples: 2,
    small_bytes: 5,
    gap_bytes: 1 + Int(gap_bytes),
    seed,
  }

  expect_same_figures(list_steps(seed, 300), settings)
}
