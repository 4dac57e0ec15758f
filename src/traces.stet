// Reads a trace, and keeps which steps touched what.
import ./file_names
import ./plans { Plan, StepId }
import ./syntax { BadInput, Line, quote }
import ./writers { StepLines, WriteKind, Writers, are_steps_of, keep_first, sort_by_step }

// A folder stands for its list of names. A listing reads that list, and a write anywhere below the
// folder may change it, by making the file or a folder on the way to it. So may a write to the
// folder's own path, which makes, replaces or removes it.
pub type Kind = file | folder

pub data Resource {
  kind: Kind,
  name: Text,
  readers: StepLines = Map(),
  writers: Writers = Writers.new(),
}

// Whether a step has a `write`, a `mkdir` or a `remove` of this before it reads what was there.
pub fn Resource.is_replaced_by(self, step: StepId) -> Bool {
  @writers.by_any.get(step) is some(line) and @is_unread_at(step, line)
}

fn Resource.is_unread_at(self, step: StepId, line: Int) -> Bool {
  read_at = @readers.get(step) else return true
  line < read_at
}

pub fn Resource.is_replaced(self) -> Bool {
  @writers.by_any.any((writer, _) => @is_replaced_by(writer))
}

pub fn Resource.is_replaced_by_write_or_mkdir(self) -> Bool {
  @writers.by_write().any((step, line) => @is_unread_at(step, line))
    or @writers.by_mkdir().any((step, line) => @is_unread_at(step, line))
}

// A `remove` is never an output.
pub fn Resource.is_output_of(self, step: StepId) -> Bool {
  @writers.by_write().has(step) or @writers.by_mkdir().has(step)
}

// Whether a step has a `mkdir` of this folder before it first writes into it.
pub fn Resource.has_mkdir_before_filling(self, step: StepId) -> Bool {
  made_at = @writers.by_mkdir().get(step) else return false
  @writers.by_any_below().get(step) is some(filled_at) and made_at < filled_at
}

pub fn Resource.has_only_steps_of(self, plan: Plan) -> Bool {
  are_steps_of(plan, @readers) and @writers.has_only_steps_of(plan)
}

// A position in `Trace.resources`.
pub type ResourceId = Size

pub data DeviceWrite { step: StepId, name: Text, is_mkdir: Bool }

pub data Trace {
  resources: List<Resource>,
  // An inert device carries nothing, so it's no resource. But a step may be declared to write one.
  device_writes: Set<DeviceWrite>,
  clock_users: List<StepId>,
  active_steps: Set<StepId>,
}

// Takes a trace a line at a time, since most of a real one is repeats that needn't be kept.
pub type Reader {
  files: Map<Text, Resource> = Map(),
  folders: Map<Text, Resource> = Map(),
  device_writes: Set<DeviceWrite> = Set(),
  clock_users: Set<StepId> = Set(),
  active_steps: Set<StepId> = Set(),
  line_number: Int = 0,
}

pub fn Reader.new() -> Reader { Reader {} }

// What a line does to its path.
type Access = read | list | write(WriteKind)

table access_of(keyword: Str) -> Access? {
  "read"   => :read
  "list"   => :list
  "write"  => :write(:write)
  "mkdir"  => :write(:mkdir)
  "remove" => :write(:remove)
  else     => none
}

pub fn Reader.add_line(edit self, plan: Plan, bytes: [u8]) {
  @line_number += 1
  line = Line.parse(@line_number, bytes) else return
  match line.operands[..] {
    [step] if line.keyword == "clock" => @clock_users.add(@enter(plan, line, step))
    [step, path] if access_of(line.keyword) is some(access) =>
      @add_access(plan, access, @enter(plan, line, step), plan.root.name_of(path))
    else => fail line.error("expected `read|write|list|mkdir|remove STEP PATH` or `clock STEP`")
  }
}

fn Reader.add_access(edit self, plan: Plan, access: Access, step: StepId, name: Str) {
  kind: Kind = if access is :list { :folder } else { :file }
  if kind is :file and plan.is_inert_device(name) {
    if access is :write(how) and how is not :remove {
      @device_writes.add(DeviceWrite { step, name, is_mkdir: how is :mkdir })
    }

    return
  }

  edit resources = if kind is :folder { @folders } else { @files }
  edit resource = resources.get_or_insert_by(name, () => Resource { kind, name })
  match access {
    :read | :list => keep_first(edit resource.readers, step, @line_number)
    :write(how) => resource.writers.add(how, step, @line_number)
  }
}

// Looks up a line's step, and notes that the trace has something on it.
fn Reader.enter(edit self, plan: Plan, line: Line, step: Str) -> StepId {
  id = plan.ids.get(step) else fail line.error("step {quote(step)} isn't in the build file")
  @active_steps.add(id)
  id
}

fn is_written(files: Map<Text, Resource>, name: Str) -> Bool {
  files.get(name) is some(file) and not file.writers.by_any.is_empty()
}

// A folder only matters if it's listed, or if its own path is written as well as one below it.
fn pass_writes_up(file: Resource, files: Map<Text, Resource>, edit folders: Map<Text, Resource>) {
  if file.writers.by_any.is_empty() { return }
  for name in file_names.folders_above(file.name) {
    if not (folders.has(name) or is_written(files, name)) { continue }
    edit folder = folders.get_or_insert_by(name, () => Resource { kind: :folder, name })
    folder.writers.add_below(file.writers)
  }
}

// Sorts everything, so that two recordings of one build get the same ranking and the same chains.
pub fn Reader.finish(take self) -> Trace {
  if @active_steps.is_empty() { fail BadInput { message: "the trace has no events" } }

  for _, file in @files { pass_writes_up(file, @files, edit @folders) }
  for name, edit folder in @folders {
    if @files.get(name) is some(entry) { folder.writers.add_own_path(entry.writers) }
  }

  var resources = List<Resource>()
  resources.reserve(@files.size + @folders.size)
  for _, file in take @files { resources.push(file) }
  for _, folder in take @folders { resources.push(folder) }
  for edit resource in resources {
    sort_by_step(edit resource.readers)
    resource.writers.sort()
  }

  resources.sort_by(resource => (resource.name[..], resource.kind is :folder))
  Trace {
    resources,
    device_writes: @device_writes,
    clock_users: @clock_users.keys().sorted(),
    active_steps: @active_steps,
  }
}
