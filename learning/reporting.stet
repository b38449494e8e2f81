// Describes what has been learned, for the heap's report.
import ./learner { Learner }
import ./verdicts { Verdicts }
import ../band { Band }
import ../report { BandReport, CallerReport, SiteReport }

pub fn site_reports(learner: Learner) -> List<SiteReport> {
  var sites = List.filled_by(learner.site_names.size, site => {
    site_report(learner, learner.site_names[site], learner.policies.small[site].verdicts)
  })

  for band in learner.policies.larger.keys().sorted_by(each => each.scale) {
    verdicts = learner.policies.larger[band].verdicts
    if verdicts.overall.evidence.total.samples > 0 {
      sites[Int(band.site)].larger_bands.push(band_report(learner, band, verdicts))
    }
  }

  sites
}

fn site_report(learner: Learner, name: Str, verdicts: Verdicts) -> SiteReport {
  SiteReport {
    name,
    small_bytes: learner.settings.small_bytes,
    placement: verdicts.placement,
    is_mixed: verdicts.is_mixed(),
    switches: verdicts.switches,
    tally: verdicts.overall.evidence.total,
    callers: caller_reports(learner, verdicts),
    larger_bands: [],
  }
}

fn band_report(learner: Learner, band: Band, verdicts: Verdicts) -> BandReport {
  BandReport {
    least_size: band.least_size(learner.settings),
    greatest_size: band.greatest_size(learner.settings),
    placement: verdicts.placement,
    is_mixed: verdicts.is_mixed(),
    switches: verdicts.switches,
    tally: verdicts.overall.evidence.total,
    callers: caller_reports(learner, verdicts),
  }
}

fn caller_reports(learner: Learner, verdicts: Verdicts) -> List<CallerReport> {
  verdicts.callers.map((caller, own) => CallerReport {
    name: learner.caller_names[Int(caller)],
    placement: verdicts.placement_for(caller),
    tally: own.evidence.total,
  })
}
