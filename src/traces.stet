// Reads a trace, and keeps which steps touched what.
import ./file_names
import ./plans { Plan, StepId }
import ./syntax { BadInput, Line, quote }

// A folder stands for its list of names. A listing reads that list, and a write anywhere below the
// folder may change it, by making the file or a folder on the way to it. So may a write to the
// folder's own path, which makes, replaces or removes it.
pub type Kind = file | folder

pub data Resource {
  kind: Kind,
  name: Text,
  // Each step has the line of the trace on which it first did so.
  readers: Map<StepId, Int> = Map(),
  writers: Map<StepId, Int> = Map(),
  // It's none for a file that no `mkdir` names. Most are such, and there may be millions.
  breakdown: Box<Breakdown>? = none,
  removal: Box<Removal>? = none,  // Likewise, it's none unless a `remove` names this file.
}

// A resource's writers again, by how they wrote it.
pub data Breakdown {
  path_writers: Map<StepId, Int> = Map(),
  path_makers: Map<StepId, Int> = Map(),
  fillers: Map<StepId, Int> = Map(),
}

// Tells a file's `write` lines from its `remove` lines, which count as writes everywhere else.
pub data Removal {
  authors: Map<StepId, Int>,
  leavers: Set<StepId>,  // The authors that don't follow their last `write` with a `remove`.
  removers: Set<StepId> = Set(),
}

const nobody: Map<StepId, Int> = Map()

// The steps that have a `write` or a `remove` of this very path.
pub fn Resource.path_writers(self) -> read Map<StepId, Int> {
  if @breakdown is some(parts) { parts.path_writers } else { @writers }
}

// The steps that have a `write` of this file.
pub fn Resource.authors(self) -> read Map<StepId, Int> {
  if @removal is some(removal) { removal.authors } else { @path_writers() }
}

// The steps that have a `mkdir` of this very path.
pub fn Resource.path_makers(self) -> read Map<StepId, Int> {
  if @breakdown is some(parts) { parts.path_makers } else { nobody }
}

// The steps that write into this folder, by a `write` or a `mkdir` anywhere below it.
pub fn Resource.fillers(self) -> read Map<StepId, Int> {
  if @breakdown is some(parts) { parts.fillers } else { nobody }
}

// Whether a step wrote this without first reading what was there.
pub fn Resource.is_made_by(self, step: StepId) -> Bool {
  @writers.get(step) is some(line) and @is_unread_at(step, line)
}

fn Resource.is_unread_at(self, step: StepId, line: Int) -> Bool {
  read_at = @readers.get(step) else return true
  line < read_at
}

pub fn Resource.is_made(self) -> Bool { @writers.any((writer, _) => @is_made_by(writer)) }

// Whether a step would still have made this file if the trace had no `remove` lines.
pub fn Resource.is_made_as_output(self) -> Bool {
  @authors().any((step, line) => @is_unread_at(step, line))
    or @path_makers().any((step, line) => @is_unread_at(step, line))
}

// A `remove` is never an output.
pub fn Resource.is_output_of(self, step: StepId) -> Bool {
  @authors().has(step) or @path_makers().has(step)
}

// Whether a step has a `mkdir` of this folder before it first writes into it.
pub fn Resource.is_made_before_filling(self, step: StepId) -> Bool {
  made_at = @path_makers().get(step) else return false
  @fillers().get(step) is some(filled_at) and made_at < filled_at
}

pub fn Resource.has_only_steps_of(self, plan: Plan) -> Bool {
  @readers.all((reader, _) => reader < plan.steps.size)
    and @writers.all((writer, _) => writer < plan.steps.size)
    and @path_writers().all((writer, _) => writer < plan.steps.size)
    and @path_makers().all((maker, _) => maker < plan.steps.size)
    and @fillers().all((filler, _) => filler < plan.steps.size)
    and (@removal?.has_only_steps_of(plan) else true)
}

fn Removal.has_only_steps_of(self, plan: Plan) -> Bool {
  @leavers.all(leaver => leaver < plan.steps.size)
    and @removers.all(remover => remover < plan.steps.size)
}

// A position in `Trace.resources`.
pub type ResourceId = Size

pub data DeviceWrite { step: StepId, name: Text, is_mkdir: Bool }

pub data Trace {
  resources: List<Resource>,
  // An inert device carries nothing, so it's no resource. But a step may be declared to write one.
  device_writes: Set<DeviceWrite>,
  clock_users: List<StepId>,
  active_steps: Set<StepId>,
}

// Takes a trace a line at a time, since most of a real one is repeats that needn't be kept.
pub type Reader {
  files: Map<Text, Resource> = Map(),
  folders: Map<Text, Resource> = Map(),
  device_writes: Set<DeviceWrite> = Set(),
  clock_users: Set<StepId> = Set(),
  active_steps: Set<StepId> = Set(),
  line_number: Int = 0,
}

pub fn Reader.new() -> Reader { Reader {} }

pub fn Reader.add_line(edit self, plan: Plan, bytes: [u8]) {
  @line_number += 1
  line = Line.parse(@line_number, bytes) else return
  match (line.keyword[..], line.operands[..]) {
    ("read", [step, path]) => {
      id = @enter(plan, line, step)
      name = plan.root.name_of(path)
      if not plan.is_inert_device(name) {
        edit file = @files.get_or_insert(name, Resource { kind: :file, name })
        keep_first(edit file.readers, id, line.number)
      }
    }
    ("list", [step, path]) => {
      id = @enter(plan, line, step)
      name = plan.root.name_of(path)
      edit folder = @folders.get_or_insert(name, Resource { kind: :folder, name })
      keep_first(edit folder.readers, id, line.number)
    }
    ("write" | "mkdir", [step, path]) => {
      id = @enter(plan, line, step)
      name = plan.root.name_of(path)
      is_mkdir = line.keyword == "mkdir"
      if plan.is_inert_device(name) {
        @device_writes.add(DeviceWrite { step: id, name, is_mkdir })
      } else {
        edit file = @files.get_or_insert(name, Resource { kind: :file, name })
        file.add_write(id, line.number, is_mkdir)
      }
    }
    ("remove", [step, path]) => {
      id = @enter(plan, line, step)
      name = plan.root.name_of(path)
      if not plan.is_inert_device(name) {
        edit file = @files.get_or_insert(name, Resource { kind: :file, name })
        file.add_remove(id, line.number)
      }
    }
    ("clock", [step]) => @clock_users.add(@enter(plan, line, step))
    else => fail line.error("expected `read|write|list|mkdir|remove STEP PATH` or `clock STEP`")
  }
}

// Looks up a line's step, and notes that the trace has something on it.
fn Reader.enter(edit self, plan: Plan, line: Line, step: Str) -> StepId {
  id = plan.ids.get(step) else fail line.error("step {quote(step)} isn't in the build file")
  @active_steps.add(id)
  id
}

fn Resource.add_write(edit self, step: StepId, line: Int, is_mkdir: Bool) {
  if is_mkdir and @breakdown is none { @breakdown = Box.of(Breakdown { path_writers: @writers }) }
  keep_first(edit @writers, step, line)
  if edit @breakdown is some(parts) {
    edit lines = if is_mkdir { parts.path_makers } else { parts.path_writers }
    keep_first(edit lines, step, line)
  }

  if not is_mkdir and edit @removal is some(removal) {
    keep_first(edit removal.authors, step, line)
    removal.leavers.add(step)
  }
}

fn Resource.add_remove(edit self, step: StepId, line: Int) {
  if @removal is none {
    @removal = Box.of(Removal { authors: @authors(), leavers: Set.of(@authors().keys()) })
  }

  if edit @removal is some(removal) {
    removal.removers.add(step)
    removal.leavers.swap_remove(step)
  }

  keep_first(edit @writers, step, line)
  if edit @breakdown is some(parts) { keep_first(edit parts.path_writers, step, line) }
}

fn keep_first(edit lines: Map<StepId, Int>, step: StepId, line: Int) {
  edit first = lines.get_or_insert(step, line)
  first = min(first, line)
}

// A folder only matters if it's listed, or if its own path is written as well as one below it.
fn pass_writes_up(file: Resource, files: Map<Text, Resource>, edit folders: Map<Text, Resource>) {
  if file.writers.is_empty() { return }
  for name in file_names.folders_above(file.name) {
    if not folders.has(name) {
      if not (files.get(name) is some(entry) and not entry.writers.is_empty()) { continue }
      folders[name] = Resource { kind: :folder, name }
    }

    edit folder = folders[name]
    for writer, line in file.writers { keep_first(edit folder.writers, writer, line) }
  }
}

// Completes a folder whose writers so far are those that write into it.
fn add_own_path(edit folder: Resource, files: Map<Text, Resource>) {
  var parts = Breakdown { fillers: folder.writers }
  if files.get(folder.name) is some(entry) {
    parts.path_writers = entry.path_writers()
    parts.path_makers = entry.path_makers()
    for writer, line in entry.writers { keep_first(edit folder.writers, writer, line) }
  }

  folder.breakdown = Box.of(parts)
}

// Sorts everything, so that two recordings of one build get the same ranking and the same chains.
pub fn Reader.finish(take self) -> Trace {
  if @active_steps.is_empty() { fail BadInput { message: "the trace has no events" } }

  for _, file in @files { pass_writes_up(file, @files, edit @folders) }
  for _, edit folder in @folders { add_own_path(edit folder, @files) }

  var resources = List<Resource>()
  for _, file in take @files { resources.push(file) }
  for _, folder in take @folders { resources.push(folder) }
  for edit resource in resources {
    resource.readers = by_step(resource.readers)
    resource.writers = by_step(resource.writers)
    if edit resource.breakdown is some(parts) {
      parts.path_writers = by_step(parts.path_writers)
      parts.path_makers = by_step(parts.path_makers)
      parts.fillers = by_step(parts.fillers)
    }
  }

  resources.sort_by(resource => (resource.name[..], resource.kind is :folder))
  Trace {
    resources,
    device_writes: @device_writes,
    clock_users: @clock_users.keys().sorted(),
    active_steps: @active_steps,
  }
}

fn by_step(lines: Map<StepId, Int>) -> Map<StepId, Int> {
  Map.of(lines.keys().sorted(), step => (step, lines[step]))
}
