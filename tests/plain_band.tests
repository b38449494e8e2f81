// What one band of a site learns, written plainly for the plain heap.
import pretenure { Placement, Settings }
import random { Rng }

pub type Route = young | sample | old

// The counts are of all of its samples, and `fates` has those that haven't been judged.
pub data Batch {
  samples: Int = 0,
  survivors: Int = 0,
  fates: List<Bool> = [],
  verdict: Placement? = none,
}

data Sample { caller: Int, survived: Bool }

pub type PlainBand {
  // The small band is number 0.
  number: Size,
  pub readonly switches: Int = 0,
  pub readonly batch: Batch = Batch {},
  pub readonly callers: Map<Int, Batch> = Map(),
  // The samples that wait in each group's batch, by the verdict that its callers have.
  groups: Map<Placement?, List<Sample>> = Map(),
  // How many objects with each placement go by before the next sample.
  gaps: [Int; 2] = [0, 0],
  // The fates of the samples that were bound for old memory: this collection's, and while the band
  // is wary, those that are waiting to make a batch.
  old_bound: List<Bool> = [],
  is_wary: Bool = false,
  // The bytes placed in old memory since the last such sample, and the most that there may be.
  placed_bytes: Int = 0,
  byte_limit: Int = 0,
}

pub fn PlainBand.new(number: Size = 0) -> PlainBand { PlainBand { number } }

pub fn PlainBand.usual_placement(self) -> Placement { @batch.verdict else :young }

pub fn PlainBand.placement(self, caller: Int) -> Placement {
  @callers.get(caller)?.verdict else @batch.verdict else :young
}

pub fn PlainBand.route(
  edit self,
  caller: Int,
  size: Int,
  lasting: Bool,
  settings: Settings,
  edit rng: Rng,
) -> Route {
  if not settings.learns { return :young }
  placement = @placement(caller)
  if lasting and placement == :young { return :old }

  close_interval = settings.sample_interval.ceil_div(8.pow(@number))
  interval = if placement == :young or @is_wary { close_interval } else { settings.sample_interval }
  edit gap = @gaps[Int(placement)]

  // A wary band draws from the usual gaps, but for any that would favor some remainders.
  period = 2 * interval - 1
  choices = if placement == :young { period } else { 2 * settings.sample_interval - 1 }
  var is_sample = gap % period == 0
  gap = if is_sample { rng.below(choices - choices % period) } else { gap - 1 }

  if placement == :old and @number > 0 {
    @placed_bytes += size
    if @placed_bytes > @byte_limit { is_sample = true }
    if is_sample {
      @placed_bytes = 0
      @byte_limit = rng.below(settings.gap_bytes + 1)
    }
  }

  if is_sample { :sample } else if placement == :old { :old } else { :young }
}

pub fn PlainBand.count(edit self, caller: Int, survived: Bool, bound: Placement) {
  if bound == :old { @old_bound.push(survived) }
  @batch.count(survived)
  @callers.get_or_insert(caller, Batch {}).count(survived)
  @groups.get_or_insert(@callers[caller].verdict, []).push(Sample { caller, survived })
}

fn Batch.count(edit self, survived: Bool) {
  @samples += 1
  @survivors += Int(survived)
  @fates.push(survived)
}

pub fn PlainBand.judge(edit self, settings: Settings) {
  @judge_wariness(settings)

  before = @usual_placement()
  @batch.judge(settings)
  usual = @usual_placement()
  @switches += Int(usual != before)

  // A caller with enough samples goes by its own. Any other takes the opposite of its placement if
  // its group's batch calls for that, and it had a sample go that way there.
  for caller, edit own in @callers {
    change = if (own.verdict else usual) == :old { Placement.young } else { Placement.old }
    if own.fates.size >= settings.min_samples {
      own.judge(settings)
    } else if @groups.get(own.verdict) is some(group)
        and called_for(group.map(sample => sample.survived), settings) == some(change)
        and group.has(Sample { caller, survived: change == :old }) {
      own.verdict = change
    }
  }

  // A group's full batch is spent, whatever it showed.
  @groups.retain((_, group) => group.size < settings.min_samples)
}

fn PlainBand.judge_wariness(edit self, settings: Settings) {
  if @old_bound.size >= settings.min_samples or not (@is_wary or @old_bound.is_empty()) {
    @is_wary = 100 * @old_bound.count(survived => survived) < settings.old_percent * @old_bound.size
    @old_bound.clear()
  }
}

fn Batch.judge(edit self, settings: Settings) {
  if @fates.size < settings.min_samples { return }
  @verdict = called_for(@fates, settings) else @verdict
  @fates.clear()
}

fn called_for(fates: [Bool], settings: Settings) -> Placement? {
  if fates.size < settings.min_samples { return none }
  survivors = fates.count(survived => survived)
  if 100 * survivors >= settings.old_percent * fates.size { return :old }
  if 100 * survivors < settings.young_percent * fates.size { return :young }
  none
}
