// Finds what steps took from the machine, and not from the package or from other steps.
import ./builds { Build }
import ./file_names { covers, covers_more_closely, is_outside_root }
import ./ordering { Order, waits_for }
import ./plans { StepId }
import ./traces { Resource }

pub table InputKind | title: Str         | explanation: Str {
  host_file         | "host file"        | "it's outside the build folder and isn't pinned"
  leftover          | "leftover file"    | "this build only makes it later, so it may be from an earlier one"
  undeclared        | "undeclared input" | "it isn't among the step's inputs, and no earlier step wrote it"
  listing           | "listing of"       | "the order of its names depends on the file system"
}

pub data Input { kind: InputKind, readers: List<StepId> }

spec fn is_built(build: Build, file: Resource, reader: Int) -> Bool {
  any writer, _ in file.writers.by_any {
    waits_for(build.plan.steps, reader, writer)
      or (file.is_replaced_by(writer) and not waits_for(build.plan.steps, writer, reader))
  }
}

// Whether a step adds to a file that wasn't built for it, and that its `outputs` name more closely
// than its `inputs` do.
spec fn adds_to_old_output(build: Build, file: Resource, adder: StepId) -> Bool {
  step = build.plan.steps.get(adder) else return false
  file.readers.has(adder)
    and file.is_output_of(adder)
    and covers_more_closely(step.outputs, step.inputs, file.name)
    and not is_built(build, file, adder)
}

// Whether it may be one of the package's own files, which a step's `inputs` excuse.
spec fn can_be_declared(build: Build, resource: Resource) -> Bool {
  resource.kind is :file
    and not resource.name.starts_with("/")
    and not resource.is_replaced_by_write_or_mkdir()
    and not any adder, _ in resource.readers { adds_to_old_output(build, resource, adder) }
}

// Whether a step reads or lists a resource, and what it gets may depend on the machine.
spec fn takes_from_machine(build: Build, resource: Resource, reader: Int) -> Bool {
  step = build.plan.steps.get(reader) else return false
  if not resource.readers.has(reader) { return false }
  if resource.kind is :folder { return true }

  is_declared_source = covers(step.inputs, resource.name) and can_be_declared(build, resource)
  is_pinned = covers(build.plan.pinned, resource.name)
  not (is_pinned or is_built(build, resource, reader) or is_declared_source)
}

// Whether a step takes a resource from the machine, and doesn't itself accept that.
pub spec fn is_input_of(build: Build, resource: Resource, reader: Int) -> Bool {
  step = build.plan.steps.get(reader) else return false
  takes_from_machine(build, resource, reader) and not covers(step.accepted.paths, resource.name)
}

pub type Verdict =
  | reported(Input)
  | accepted  // Some steps take it from the machine, but each of them accepts that.
  | no_input

pub fn judge(build: Build, resource: Resource) -> Verdict {
  proved require resource.has_only_steps_of(build.plan)
  claim every step in 0..build.plan.steps.size {
    if is_input_of(build, resource, step) { result is :reported(input) and input.readers.has(step) }
  }

  claim if result is :reported(input) {
    input.readers.size > 0 and every step in input.readers { is_input_of(build, resource, step) }
  }

  may_be_source = may_be_a_source(build, resource)
  var readers = List<StepId>(), is_accepted = false
  for reader, _ in resource.readers {
    invariant every step, _ in resource.readers {
      if not _rest.has(step) and is_input_of(build, resource, step) { readers.has(step) }
    }

    if build.plan.steps[reader].accepted.covers(resource.name) {
      is_accepted = is_accepted or depends_on_machine(build, resource, may_be_source, reader)
    } else if depends_on_machine(build, resource, may_be_source, reader) {
      readers.push(reader)
    }
  }

  if readers.is_empty() {
    return if is_accepted { :accepted } else { :no_input }
  }

  :reported(Input { kind: kind_of(resource, may_be_source), readers })
}

// What the report calls a resource that steps take from the machine.
fn kind_of(resource: Resource, may_be_source: Bool) -> InputKind {
  if resource.kind is :folder { return :listing }
  if is_outside_root(resource.name) { return :host_file }
  if may_be_source { :undeclared } else { :leftover }
}

// Whether it may be one of the package's own files, and so isn't from the machine for a step whose
// `inputs` cover it.
fn may_be_a_source(build: Build, resource: Resource) -> Bool {
  proved require resource.has_only_steps_of(build.plan)
  claim result == can_be_declared(build, resource)

  if resource.kind is :folder or is_outside_root(resource.name) { return false }

  is_leftover = resource.is_replaced_by_write_or_mkdir()
    or resource.readers.any((reader, _) => is_old_output_of(build, resource, reader))
  not is_leftover
}

fn is_old_output_of(build: Build, file: Resource, reader: StepId) -> Bool {
  step = build.plan.steps[reader]
  file.is_output_of(reader)
    and covers_more_closely(step.outputs, step.inputs, file.name)
    and not is_built_for(file, build.order, reader)
}

fn depends_on_machine(
  build: Build,
  resource: Resource,
  may_be_source: Bool,
  reader: StepId,
) -> Bool {
  proved require resource.has_only_steps_of(build.plan) and resource.readers.has(reader)
  proved require may_be_source == can_be_declared(build, resource)
  claim result == takes_from_machine(build, resource, reader)

  // No `inputs` can excuse a listing, or a file that only the machine could have supplied.
  claim if resource.kind is :folder { result }
  claim if resource.writers.by_any.is_empty() and resource.name.starts_with("/") {
    result or covers(build.plan.pinned, resource.name)
  }

  // No `inputs` hide that a step adds to an old file that its `outputs` name more closely.
  spec declared = build.plan.steps[reader]
  claim if resource.is_output_of(reader)
      and (every writer, _ in resource.writers.by_any { writer == reader })
      and not resource.is_replaced_by(reader)
      and covers_more_closely(declared.outputs, declared.inputs, resource.name) {
    result or covers(build.plan.pinned, resource.name)
  }

  // A later step's adding to its own old output never hides an earlier step's read of it.
  claim if (every writer, _ in resource.writers.by_any {
    waits_for(build.plan.steps, writer, reader)
  }) and (any adder, _ in resource.readers { adds_to_old_output(build, resource, adder) }) {
    result or covers(build.plan.pinned, resource.name)
  }

  // No two steps wait for each other.
  prove every later in 0..build.plan.steps.size, earlier in 0..build.plan.steps.size {
    if waits_for(build.plan.steps, later, earlier) { earlier < later }
  } by {
    ordering.waits_only_for_earlier(build.plan.steps, later)
  }

  if resource.kind is :folder { return true }
  if covers(build.plan.pinned, resource.name) { return false }
  if is_built_for(resource, build.order, reader) { return false }

  is_declared_source = may_be_source and covers(build.plan.steps[reader].inputs, resource.name)
  not is_declared_source
}

// A file that an unordered step makes counts as built, since that's reported as a race. If an
// earlier step read the machine's copy and then changed it, it's reported as that step's input.
fn is_built_for(file: Resource, order: Order, reader: StepId) -> Bool {
  file.writers.by_any.any((writer, _) => {
    order.is_before(writer, reader)
      or (file.is_replaced_by(writer) and not order.is_before(reader, writer))
  })
}
