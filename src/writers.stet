// Who wrote a path. The report calls a `write`, a `mkdir` and a `remove` all writes, but some rules
// count only certain of them, so each set of steps here is named for the lines that it counts.
import ./plans { Plan, StepId }

// Some steps, each with the first line of the trace that put it among them.
pub type StepLines = Map<StepId, Int>

pub type WriteKind = write | mkdir | remove

pub type Writers {
  // The steps that have a `write`, a `mkdir` or a `remove` of the path, or below it if it's a
  // folder.
  pub readonly by_any: StepLines = Map(),
  // It's none while all the lines are a `write` of this very path. Most files are such, and there
  // may be millions.
  by_kind: Box<ByKind>? = none,
}

data ByKind {
  write: StepLines = Map(),
  mkdir: StepLines = Map(),
  remove: StepLines = Map(),
  write_or_remove: StepLines = Map(),
  lasting_write: StepLines = Map(),
  any_below: StepLines = Map(),
}

const nobody: StepLines = Map()

pub fn Writers.new() -> Writers { Writers {} }

// These five only count lines that name this very path, even for a folder.
pub fn Writers.by_write(self) -> read StepLines {
  if @by_kind is some(steps) { steps.write } else { @by_any }
}

pub fn Writers.by_mkdir(self) -> read StepLines {
  if @by_kind is some(steps) { steps.mkdir } else { nobody }
}

pub fn Writers.by_remove(self) -> read StepLines {
  if @by_kind is some(steps) { steps.remove } else { nobody }
}

pub fn Writers.by_write_or_remove(self) -> read StepLines {
  if @by_kind is some(steps) { steps.write_or_remove } else { @by_any }
}

// The steps that have a `write` which they don't follow with a `remove`.
pub fn Writers.by_lasting_write(self) -> read StepLines {
  if @by_kind is some(steps) { steps.lasting_write } else { @by_any }
}

// A folder's fillers, which write into it by a `write`, a `mkdir` or a `remove` anywhere below it.
pub fn Writers.by_any_below(self) -> read StepLines {
  if @by_kind is some(steps) { steps.any_below } else { nobody }
}

pub fn Writers.has_only_steps_of(self, plan: Plan) -> Bool {
  are_steps_of(plan, @by_any)
    and are_steps_of(plan, @by_mkdir())
    and are_steps_of(plan, @by_remove())
    and are_steps_of(plan, @by_write_or_remove())
    and are_steps_of(plan, @by_lasting_write())
    and are_steps_of(plan, @by_any_below())
}

pub fn are_steps_of(plan: Plan, steps: StepLines) -> Bool {
  steps.all((step, _) => step < plan.steps.size)
}

// Notes a line that names this very path.
pub fn Writers.add(edit self, kind: WriteKind, step: StepId, line: Int) {
  if kind is not :write { @split_by_kind() }
  keep_first(edit @by_any, step, line)
  edit steps = @by_kind else return
  match kind {
    :write => {
      keep_first(edit steps.write, step, line)
      keep_first(edit steps.write_or_remove, step, line)
      keep_first(edit steps.lasting_write, step, line)
    }
    :mkdir => keep_first(edit steps.mkdir, step, line)
    :remove => {
      keep_first(edit steps.remove, step, line)
      keep_first(edit steps.write_or_remove, step, line)
      steps.lasting_write.swap_remove(step)
    }
  }
}

fn Writers.split_by_kind(edit self) {
  if @by_kind is not none { return }
  @by_kind = Box.of(ByKind { write: @by_any, write_or_remove: @by_any, lasting_write: @by_any })
}

// Notes the writers of a path that's below this folder.
pub fn Writers.add_below(edit self, below: Writers) {
  @split_by_kind()
  keep_each_first(edit @by_any, below.by_any)
  if edit @by_kind is some(steps) { keep_each_first(edit steps.any_below, below.by_any) }
}

// Completes a folder that so far has only the writers below it.
pub fn Writers.add_own_path(edit self, own_path: Writers) {
  below = replace(edit self, own_path)
  @add_below(below)
}

// Sorts the sets whose order shows in a report.
pub fn Writers.sort(edit self) {
  if @by_any.size < 2 { return }  // Each of the others is a part of this one.
  sort_by_step(edit @by_any)
  if edit @by_kind is some(steps) {
    sort_by_step(edit steps.mkdir)
    sort_by_step(edit steps.write_or_remove)
    sort_by_step(edit steps.any_below)
  }
}

pub fn keep_first(edit steps: StepLines, step: StepId, line: Int) {
  edit first = steps.get_or_insert(step, line)
  first = min(first, line)
}

fn keep_each_first(edit steps: StepLines, others: StepLines) {
  for step, line in others { keep_first(edit steps, step, line) }
}

pub fn sort_by_step(edit steps: StepLines) {
  if steps.size > 1 {
    steps = Map.of(steps.keys().sorted(), step => (step, steps[step]))
  }
}
