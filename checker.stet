// Checks one set of fields against some targets, and reads as few rows as it can.
//
// Most rules have too many exceptions in a small sample, so samples come first. A rule that
// survives them is checked in full, apart from any groups of copies that can't break it.

import ./column { Column }
import ./copies { Copies, Sifted }
import ./exceptions { Exception }
import ./groups { Groups }
import ./rules
import ./scanner { Scanner }
import ./trail { Trail }

// Asks whether a set of fields determines the target, with at most `limit` exceptions.
pub data Trial {
  target: Size,
  limit: Size,
  // Copies count toward a rule's support, so its evidence needs all the groups.
  needs_evidence: Bool,
}

pub type Checker {
  // It stops short of a set's last field, so that it keeps its samples for the next set.
  trail: Trail,
  copies: Copies,
  // The trail's groups less those of copies, or none if there are no copies.
  varied: Groups?,
  // About how many cells have been read to confirm rules, since the copies were found.
  cells_read: F64 = 0.0,
}

// The first sample's rows, and how much larger each next one is.
const first_sample = 256
const sample_growth = 4

// A sample is only worth drawing if a full check would read at least this many times its rows.
const min_sample_saving = 4

// A sample is too small once its survivors outnumber the trials that it refuted by more than this.
// With less slack, a couple of true rules at the start of the list would end a good sample.
const max_survivor_lead = 2

// How many times over the table may be read before it's worth looking for other copies.
const max_rereads = 20.0

// To begin with, rows count as copies if they match on all of these fields.
pub fn Checker.new(fields: [Size], edit scanner: Scanner) -> Checker {
  proved require every field in fields { field < scanner.columns.size }
  claim result.is_of(scanner.columns)

  copies = Copies.new(fields, edit scanner)
  trail = Trail.new(scanner)
  varied = copies.varied_in(trail.groups(), scanner)
  Checker { trail, copies, varied }
}

// Returns the trials, less some that have too many exceptions in just a sample of the rows. Most
// sets determine nothing, and this shows it without grouping all the rows by their last field.
pub fn Checker.unrefuted(
  edit self,
  fields: [Size],
  take trials: List<Trial>,
  edit scanner: Scanner,
) -> List<Trial> {
  spec columns = (old scanner).columns

  proved require @is_of(columns) and can_try(columns, fields, trials)
  claim @is_of(columns) and drops_only_refuted(columns, fields, old trials, result)

  last = fields.last() else return trials
  @move_to(fields[..fields.size - 1], edit scanner)
  var size = first_sample
  while not trials.is_empty() and size * min_sample_saving <= @rows_to_group(trials) {
    invariant @is_of(columns) and drops_only_refuted(columns, fields, old trials, trials)
    decreases Size.largest() - size

    sample = @trail.sample_with(last, size, edit scanner)
    trials = @survivors(proof_only(fields), sample, trials, edit scanner)
    size *= sample_growth
  }

  trials
}

// Returns the trials, less some that have too many exceptions in this sample.
fn Checker.survivors(
  self,
  fields: ProofOnly<List<Size>>,
  take sample: Groups,
  trials: [Trial],
  edit scanner: Scanner,
) -> List<Trial> {
  spec columns = (old scanner).columns

  proved require @is_of(columns) and can_try(columns, fields, trials)
  proved require rules.is_sample(sample.lists, columns, fields)
  claim drops_only_refuted(columns, fields, trials, result)

  sifted = @copies.sift(sample, scanner)
  var left = List<Trial>()
  for at, trial in trials {
    invariant drops_only_refuted(columns, fields, trials[..at], left)

    groups = @copies.groups_to_check(sifted, trial.target)
    if scanner.find_exceptions(groups, trial.target, trial.limit) is none {
      proof rules.sample_needs(groups.lists, columns, fields, trial.target, trial.limit + 1)
      continue
    }

    left.push(trial)

    // If the sample is too small, the next one starts with the trials that this one didn't reach.
    // Targets that copies match on don't stop it, since refuting the rest lets it skip the copies.
    refuted = at + 1 - left.size
    if left.size > refuted + max_survivor_lead and not @copies.match_on(trial.target) {
      return trials[at + 1..] + left
    }
  }

  left
}

// Returns the groups in which to check these trials in full.
pub fn Checker.groups_for(
  edit self,
  fields: [Size],
  trials: [Trial],
  edit scanner: Scanner,
) -> Sifted {
  spec columns = (old scanner).columns

  proved require @is_of(columns) and can_try(columns, fields, trials)
  claim @is_of(columns)
  claim every trial in trials { @can_confirm(columns, fields, trial, result) }

  last = fields.last() else return @copies.sift(Groups.whole(scanner.row_count()), scanner)
  @move_to(fields[..fields.size - 1], edit scanner)
  if @varied_if_enough(trials) is some(varied) {
    groups = scanner.refined(varied, last)
    proof rules.one_more_field(groups.lists, varied.lists, columns, @trail.fields, last)

    // A varied group often splits into groups of copies.
    return :only_varied(@copies.varied_in(groups, scanner) else groups)
  }

  groups = scanner.refined(@trail.groups(), last)
  proof rules.one_more_field(groups.lists, @trail.groups().lists, columns, @trail.fields, last)
  @copies.sift(groups, scanner)
}

// Checks a trial in full. Returns its exceptions, or none if there are too many.
pub inline fn Checker.confirm(
  edit self,
  fields: ProofOnly<List<Size>>,
  trial: Trial,
  sifted: Sifted,
  edit scanner: Scanner,
) -> List<Exception>? {
  spec columns = (old scanner).columns

  proved require trial.target < columns.size and @can_confirm(columns, fields, trial, sifted)
  claim if result is some(in_the_way) {
    in_the_way.size <= trial.limit and rules.is_answer(columns, fields, trial.target, in_the_way)
  } else {
    rules.needs(columns, fields, trial.target, trial.limit + 1)
  }

  groups = @copies.groups_to_check(sifted, trial.target)
  in_the_way = scanner.find_exceptions(groups, trial.target, trial.limit) else {
    proof rules.sample_needs(groups.lists, columns, fields, trial.target, trial.limit + 1)
    return none
  }

  proof rules.grouping_answers(groups.lists, columns, fields, trial.target, in_the_way)
  @cells_read += F64(groups.size())
  in_the_way
}

// Call this after checking a set in full. If confirming rules has been slow, rows count as copies
// from now on if they match on the set and on the targets that it determines, or nearly does. That
// skips rows that were loaded again with, say, a new id.
pub fn Checker.learn_from(
  edit self,
  fields: [Size],
  targets: [Size],
  is_determined: fn(Size) -> Bool,
  edit scanner: Scanner,
) {
  spec columns = (old scanner).columns

  proved require @is_of(columns) and every it in fields + targets { it < columns.size }
  claim @is_of(columns)

  if @cells_read <= max_rereads * F64(scanner.columns.size) * F64(scanner.row_count()) { return }
  @copies = Copies.new(fields + targets.filter(is_determined), edit scanner)
  @varied = @copies.varied_in(@trail.groups(), scanner)
  @cells_read = 0.0
}

fn Checker.move_to(edit self, fields: [Size], edit scanner: Scanner) {
  proved require @is_of(scanner.columns) and every field in fields { field < scanner.columns.size }
  claim @is_of(scanner.columns) and @trail.fields == fields

  if fields == @trail.fields { return }
  @trail.move_to(fields, edit scanner)
  @varied = @copies.varied_in(@trail.groups(), scanner)
}

// How many rows a full check of these trials would have to group.
fn Checker.rows_to_group(self, trials: [Trial]) -> Size {
  (@varied_if_enough(trials) else @trail.groups()).size()
}

// Returns the trail's varied groups, unless there are no copies or a trial needs them. They're
// needed to break a rule whose target they don't match on, such as a key, and to count support.
fn Checker.varied_if_enough(self, trials: [Trial]) -> read Groups? {
  varied = try @varied
  is_enough = trials.all(trial => @copies.match_on(trial.target) and not trial.needs_evidence)
  if is_enough { varied } else { none }
}

// The claims above are written in terms of these definitions.

// All that it remembers is true of these columns.
pub spec fn Checker.is_of(self, columns: [Column]) -> Bool {
  @trail.is_of(columns)
    and @copies.are_of(columns)
    and if @varied is some(varied) {
      @copies.are_varied(varied.lists, @trail.groups().lists, columns)
    } else {
      true
    }
}

// The groups have every pair of rows that breaks the trial's rule. If it needs evidence, none of
// the groups is missing.
pub spec fn Checker.can_confirm(
  self,
  columns: [Column],
  fields: [Size],
  trial: Trial,
  sifted: Sifted,
) -> Bool {
  lists = @copies.groups_to_check(sifted, trial.target).lists
  rules.has_conflicts(lists, columns, fields, trial.target)
    and (not trial.needs_evidence
      or (sifted is not :only_varied(_) and rules.is_grouping(sifted.all().lists, columns, fields)))
}

// The fields and the targets are the table's, and no target comes twice.
pub spec fn can_try(columns: [Column], fields: [Size], trials: [Trial]) -> Bool {
  (every field in fields { field < columns.size })
    and trials.all_distinct(trial => trial.target)
    and every trial in trials { trial.target < columns.size }
}

// Those that are left are some of the trials, each once. The others have too many exceptions.
pub spec fn drops_only_refuted(
  columns: [Column],
  fields: [Size],
  trials: [Trial],
  left: [Trial],
) -> Bool {
  left.all_distinct(trial => trial.target)
    and (every trial in left { trials.has(trial) })
    and every trial in trials {
      left.has(trial) or rules.needs(columns, fields, trial.target, trial.limit + 1)
    }
}
