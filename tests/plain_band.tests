// What one band of a site learns, written plainly for the plain heap.
import pretenure { Placement, Settings }
import random { Rng }

pub type Route = young | sample | old

// The counts are of all of its samples, and `fates` has those that haven't been judged.
pub data Batch {
  samples: Int = 0,
  survivors: Int = 0,
  fates: List<Bool> = [],
  verdict: Placement? = none,
}

pub type PlainBand {
  // The small band is number 0.
  number: Size,
  pub readonly switches: Int = 0,
  pub readonly batch: Batch = Batch {},
  pub readonly callers: Map<Int, Batch> = Map(),
  // For each verdict, the callers and fates of the samples that wait in its group's batch.
  groups: [List<(Int, Bool)>; 2] = [[], []],
  // The same, for the callers with no verdict.
  undecided: List<(Int, Bool)> = [],
  // How many objects with each placement go by before the next sample.
  gaps: [Int; 2] = [0, 0],
  // The fates of the samples that were bound for old memory: this collection's, and while the band
  // is wary, those that are waiting to make a batch.
  old_bound: List<Bool> = [],
  is_wary: Bool = false,
  // The bytes placed in old memory since the last such sample, and the most that there may be.
  placed_bytes: Int = 0,
  byte_limit: Int = 0,
}

pub fn PlainBand.new(number: Size = 0) -> PlainBand { PlainBand { number } }

pub fn PlainBand.usual_placement(self) -> Placement { @batch.verdict else :young }

pub fn PlainBand.placement(self, caller: Int) -> Placement {
  @callers.get(caller)?.verdict else @batch.verdict else :young
}

pub fn PlainBand.route(
  edit self,
  caller: Int,
  size: Int,
  lasting: Bool,
  settings: Settings,
  edit rng: Rng,
) -> Route {
  if not settings.learns { return :young }
  placement = @placement(caller)
  if lasting and placement == :young { return :old }

  close_interval = settings.sample_interval.ceil_div(8.pow(@number))
  interval = if placement == :young or @is_wary { close_interval } else { settings.sample_interval }
  edit gap = @gaps[Int(placement)]

  // A wary band draws from the usual gaps, but for any that would favor some remainders.
  period = 2 * interval - 1
  choices = if placement == :young { period } else { 2 * settings.sample_interval - 1 }
  var is_sample = gap % period == 0
  gap = if is_sample { rng.below(choices - choices % period) } else { gap - 1 }

  if placement == :old and @number > 0 {
    @placed_bytes += size
    if @placed_bytes > @byte_limit { is_sample = true }
    if is_sample {
      @placed_bytes = 0
      @byte_limit = rng.below(settings.gap_bytes + 1)
    }
  }

  if is_sample { :sample } else if placement == :old { :old } else { :young }
}

pub fn PlainBand.count(edit self, caller: Int, survived: Bool, bound: Placement) {
  if bound == :old { @old_bound.push(survived) }
  @batch.count(survived)
  @callers.get_or_insert(caller, Batch {}).count(survived)
  match @callers[caller].verdict {
    some(group) => @groups[Int(group)].push((caller, survived))
    none => @undecided.push((caller, survived))
  }
}

fn Batch.count(edit self, survived: Bool) {
  @samples += 1
  @survivors += Int(survived)
  @fates.push(survived)
}

pub fn PlainBand.judge(edit self, settings: Settings) {
  if @old_bound.size >= settings.min_samples or not (@is_wary or @old_bound.is_empty()) {
    @is_wary = 100 * @old_bound.count(survived => survived) < settings.old_percent * @old_bound.size
    @old_bound.clear()
  }

  before = @usual_placement()
  @batch.judge(settings)
  @switches += Int(@usual_placement() != before)

  old_group = @groups[Int(Placement.old)]
  young_group = @groups[Int(Placement.young)]
  turns_young = called_for(old_group.map(sample => sample.1), settings) == some(Placement.young)
  turns_old = called_for(young_group.map(sample => sample.1), settings) == some(Placement.old)
  offer = called_for(@undecided.map(sample => sample.1), settings)
  separates = offer is not none and offer != some(@usual_placement())
  for caller, edit own in @callers {
    if own.fates.size >= settings.min_samples {
      own.judge(settings)
    } else if own.verdict == some(Placement.old) {
      if turns_young and old_group.has((caller, false)) { own.verdict = :young }
    } else if own.verdict == some(Placement.young) {
      if turns_old and young_group.has((caller, true)) { own.verdict = :old }
    } else if separates and @undecided.has((caller, offer == some(Placement.old))) {
      own.verdict = offer
    }
  }

  for edit group in @groups {
    if group.size >= settings.min_samples { group.clear() }
  }

  if @undecided.size >= settings.min_samples { @undecided.clear() }
}

fn Batch.judge(edit self, settings: Settings) {
  if @fates.size < settings.min_samples { return }
  @verdict = called_for(@fates, settings) else @verdict
  @fates.clear()
}

fn called_for(fates: [Bool], settings: Settings) -> Placement? {
  if fates.size < settings.min_samples { return none }
  survivors = fates.count(survived => survived)
  if 100 * survivors >= settings.old_percent * fates.size { return :old }
  if 100 * survivors < settings.young_percent * fates.size { return :young }
  none
}
