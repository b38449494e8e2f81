// Describes what has been learned, for the heap's report.
import ./learner { Learner }
import ./policy { Policy }
import ../band { Band }
import ../report { BandReport, CallerReport, SiteReport }

pub fn site_reports(learner: Learner) -> List<SiteReport> {
  var sites = List.filled_by(learner.site_names.size, site => {
    site_report(learner, learner.site_names[site], learner.policies.small[site])
  })

  for band in learner.policies.larger.keys().sorted_by(each => each.scale) {
    policy = learner.policies.larger[band]
    if policy.evidence.total.samples > 0 {
      sites[Int(band.site)].larger_bands.push(band_report(learner, band, policy))
    }
  }

  sites
}

fn site_report(learner: Learner, name: Str, policy: Policy) -> SiteReport {
  SiteReport {
    name,
    small_bytes: learner.settings.small_bytes,
    placement: policy.placement,
    is_mixed: policy.is_mixed(),
    switches: policy.switches,
    tally: policy.evidence.total,
    callers: caller_reports(learner, policy),
    larger_bands: [],
  }
}

fn band_report(learner: Learner, band: Band, policy: Policy) -> BandReport {
  BandReport {
    least_size: band.least_size(learner.settings),
    greatest_size: band.greatest_size(learner.settings),
    placement: policy.placement,
    is_mixed: policy.is_mixed(),
    switches: policy.switches,
    tally: policy.evidence.total,
    callers: caller_reports(learner, policy),
  }
}

fn caller_reports(learner: Learner, policy: Policy) -> List<CallerReport> {
  policy.callers.map((caller, own) => CallerReport {
    name: learner.caller_names[Int(caller)],
    placement: policy.placement_for(caller),
    tally: own.total,
  })
}
