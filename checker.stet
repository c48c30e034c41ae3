// Checks one set of fields against some targets, and reads as few rows as it can.
//
// Most rules have too many exceptions in a small sample, so samples come first. A rule that
// survives them is checked in full, apart from any groups of copies that can't break it.

import ./column { Column }
import ./copies { Copies }
import ./exceptions { Exception }
import ./groups { Groups }
import ./rules
import ./scanner { Scanner }
import ./trail { Trail }

// Asks whether a set of fields determines the target, with at most `limit` exceptions.
pub data Trial {
  target: Size,
  limit: Size,
  // Copies count toward a rule's support, so its evidence needs all the groups.
  needs_evidence: Bool,
}

pub type Checker {
  trail: Trail,
  // About how many cells have been read to confirm rules, since the trail's copies were found.
  cells_read: F64 = 0.0,
}

// The first sample's rows, and how much larger each next one is.
const first_sample = 256
const sample_growth = 4

// A sample is only worth drawing if a full check would read at least this many times its rows.
const min_sample_saving = 4

// A sample is too small once its survivors outnumber the trials that it refuted by more than this.
// With less slack, a couple of true rules at the start of the list would end a good sample.
const max_survivor_lead = 2

// How many times over the table may be read before it's worth looking for other copies.
const max_rereads = 20.0

// To begin with, rows count as copies if they match on all of these fields.
pub fn Checker.new(fields: [Size], edit scanner: Scanner) -> Checker {
  proved require every field in fields { field < scanner.columns.size }
  claim result.is_of(scanner.columns)

  copies = Copies.new(fields, edit scanner)
  Checker { trail: Trail.new(scanner, copies) }
}

// Returns the trials, less some that have too many exceptions in just a sample of the rows. Most
// sets determine nothing, and this shows it without grouping all the rows by their last field.
pub fn Checker.unrefuted(
  edit self,
  fields: [Size],
  take trials: List<Trial>,
  edit scanner: Scanner,
) -> List<Trial> {
  spec columns = (old scanner).columns

  proved require @is_of(columns) and can_try(columns, fields, trials)
  claim @is_of(columns) and drops_only_refuted(columns, fields, old trials, result)

  last = fields.last() else return trials
  @trail.move_to(fields[..fields.size - 1], edit scanner)
  var size = first_sample
  while not trials.is_empty() and size * min_sample_saving <= @rows_to_group(trials) {
    invariant @is_of(columns) and drops_only_refuted(columns, fields, old trials, trials)

    sample = @trail.sample_with(last, size, edit scanner)
    trials = @survivors(proof_only(fields), sample, trials, edit scanner)
    size *= sample_growth
  }

  trials
}

// Returns the trials, less some that have too many exceptions in this sample.
fn Checker.survivors(
  self,
  fields: ProofOnly<List<Size>>,
  sample: Groups,
  trials: [Trial],
  edit scanner: Scanner,
) -> List<Trial> {
  spec columns = (old scanner).columns

  proved require @is_of(columns) and can_try(columns, fields, trials)
  proved require rules.is_sample(sample.lists, columns, fields)
  claim drops_only_refuted(columns, fields, trials, result)

  varied = @varied(sample, scanner)
  var left = List<Trial>()
  for at, trial in trials {
    invariant drops_only_refuted(columns, fields, trials[..at], left)

    relevant = if @trail.copies.match_on(trial.target) { varied } else { sample }
    if trial.exceptions_in(relevant, edit scanner) is none {
      proof rules.sample_needs(relevant.lists, columns, fields, trial.target, trial.limit + 1)
      continue
    }

    left.push(trial)

    // If the sample is too small, the next one starts with the trials that this one didn't reach.
    // Targets that copies match on don't stop it, since refuting the rest lets it skip the copies.
    refuted = at + 1 - left.size
    if left.size > refuted + max_survivor_lead and not @trail.copies.match_on(trial.target) {
      return trials[at + 1..] + left
    }
  }

  left
}

// Returns the groups in which to check these trials in full.
pub fn Checker.groups_for(
  edit self,
  fields: [Size],
  trials: [Trial],
  edit scanner: Scanner,
) -> Groups {
  spec columns = (old scanner).columns

  proved require @is_of(columns) and can_try(columns, fields, trials)
  claim @is_of(columns)

  @trail.groups_for(fields, @can_skip_copies(trials), edit scanner)
}

// Returns the groups that aren't just copies of one row.
pub fn Checker.varied(self, groups: Groups, scanner: Scanner) -> Groups {
  proved require @is_of(scanner.columns) and scanner.can_scan(groups, 0)

  @trail.copies.skipped_in(groups, scanner.columns)
}

// Checks a trial in full. Returns its exceptions, or none if there are too many.
pub inline fn Checker.confirm(
  edit self,
  trial: Trial,
  groups: Groups,
  varied: Groups,
  edit scanner: Scanner,
) -> List<Exception>? {
  proved require scanner.can_scan(groups, trial.target) and scanner.can_scan(varied, trial.target)

  relevant = if @trail.copies.match_on(trial.target) { varied } else { groups }
  in_the_way = try trial.exceptions_in(relevant, edit scanner)
  @cells_read += F64(relevant.size())
  in_the_way
}

// Call this after checking a set in full. If confirming rules has been slow, rows count as copies
// from now on if they match on the set and on the targets that it determines, or nearly does. That
// skips rows that were loaded again with, say, a new id.
pub fn Checker.learn_from(
  edit self,
  fields: [Size],
  targets: [Size],
  is_determined: fn(Size) -> Bool,
  edit scanner: Scanner,
) {
  spec columns = (old scanner).columns

  proved require @is_of(columns) and every it in fields + targets { it < columns.size }
  claim @is_of(columns)

  if @cells_read > max_rereads * F64(scanner.columns.size) * F64(scanner.row_count()) {
    self = Checker.new(fields + targets.filter(is_determined), edit scanner)
  }
}

inline fn Trial.exceptions_in(self, groups: Groups, edit scanner: Scanner) -> List<Exception>? {
  proved require scanner.can_scan(groups, @target)

  scanner.find_exceptions(groups, @target, @limit)
}

// How many rows a full check of these trials would have to group.
inline fn Checker.rows_to_group(self, trials: [Trial]) -> Size {
  @trail.last_step(@can_skip_copies(trials)).size()
}

// Copies are needed to break a key, or to count toward a rule's support.
fn Checker.can_skip_copies(self, trials: [Trial]) -> Bool {
  trials.all(trial => @trail.copies.match_on(trial.target) and not trial.needs_evidence)
}

// The claims above are written in terms of these definitions.

// All that it remembers is true of these columns.
pub spec fn Checker.is_of(self, columns: [Column]) -> Bool { @trail.is_of(columns) }

// The fields and the targets are the table's, and no target comes twice.
pub spec fn can_try(columns: [Column], fields: [Size], trials: [Trial]) -> Bool {
  (every field in fields { field < columns.size })
    and trials.all_distinct(trial => trial.target)
    and every trial in trials { trial.target < columns.size }
}

// Those that are left are some of the trials, each once. The others have too many exceptions.
pub spec fn drops_only_refuted(
  columns: [Column],
  fields: [Size],
  trials: [Trial],
  left: [Trial],
) -> Bool {
  left.all_distinct(trial => trial.target)
    and (every trial in left { trials.has(trial) })
    and every trial in trials {
      left.has(trial) or rules.needs(columns, fields, trial.target, trial.limit + 1)
    }
}
