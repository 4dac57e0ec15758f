// Finds where the declarations and the trace disagree. These don't make builds differ, but a trace
// that's cut short or a misspelled `ship` line would otherwise look like a clean build.
import ./builds { Build }
import ./file_names { covers, folders_above }
import ./plans { Plan, StepId }
import ./traces { Resource }

pub type Mismatch =
  | unwritten_shipment(Text)
  | removed_shipment(Text)
  | silent_step(StepId)
  | unwritten_outputs(StepId, List<Text>)
  | undeclared_outputs(StepId, List<Text>)

// Whether the trace lacks part of the build, so that causes may have been missed.
pub fn Mismatch.is_gap(self, plan: Plan) -> Bool {
  match self {
    :unwritten_shipment(_) | :removed_shipment(_) | :unwritten_outputs(_, _) => true
    // A step that declares no files may only be there to group others, as `all` does in a Makefile.
    :silent_step(id) => not (plan.steps[id].inputs.is_empty() and plan.steps[id].outputs.is_empty())
    :undeclared_outputs(_, _) => false
  }
}

// What one step wrote, or the whole build. A `mkdir` or a gone file only counts for its step, since
// it satisfies an `outputs` line but not a `ship` line.
data Written { files: List<read Resource> = [], devices: List<Str> = [] }

pub fn find(build: Build) -> List<Mismatch> {
  var written = Written {}, gone = Set<Text>()
  var written_by = List.filled(build.plan.steps.size, Written {})
  for resource in build.trace.resources {
    if resource.kind is :folder { continue }
    if build.is_gone(resource) {
      gone.add(resource.name)
    } else if not resource.writers.by_write().is_empty() {
      written.files.push(resource)
    }

    for writer, _ in resource.writers.by_any {
      if resource.is_output_of(writer) { written_by[writer].files.push(resource) }
    }
  }

  for write in build.trace.device_writes {
    if not write.is_mkdir { written.devices.push(write.name) }
    written_by[write.step].devices.push(write.name)
  }

  var found = List<Mismatch>()
  removed = names_covering(gone.map(name => name[..]))
  for name in unwritten(build.plan.shipped, written) {
    // A pinned folder isn't enough, or `pin .` would hide a misspelling.
    if build.plan.pinned.has(name) and not gone.has(name) { continue }
    found.push(if removed.has(name) { :removed_shipment(name) } else { :unwritten_shipment(name) })
  }

  for id, by_step in written_by { found.append(of_step(build, id, by_step, gone)) }
  found
}

fn of_step(build: Build, id: StepId, written: Written, gone: Set<Text>) -> List<Mismatch> {
  if not build.trace.active_steps.has(id) { return [:silent_step(id)] }

  outputs = build.plan.steps[id].outputs
  missing = unwritten(outputs, written)
  extra = written.files.filter(file => {
    file.writers.by_write().has(id)
      and not covers(outputs, file.name)
      and not is_scratch(build.plan, gone, file, id)
  })

  var found = List<Mismatch>()
  if not missing.is_empty() { found.push(:unwritten_outputs(id, missing)) }
  if not extra.is_empty() {
    found.push(:undeclared_outputs(id, extra.map(file => copy file.name)))
  }

  found
}

// Returns the declared names that cover nothing that was written.
fn unwritten(declared: Set<Text>, written: Written) -> List<Text> {
  covering = names_covering(written.files.map(file => file.name[..]) + written.devices)
  declared.keys().filter(name => not covering.has(name))
}

fn names_covering(names: [Str]) -> Set<Text> {
  var covering = Set<Text>()
  for name in names {
    covering.add(name)
    for folder in folders_above(name) { covering.add(folder) }
  }

  covering
}

// A compiler's temporary files, for example, concern nobody else and needn't be declared.
fn is_scratch(plan: Plan, gone: Set<Text>, file: Resource, writer: StepId) -> Bool {
  is_shipped = covers(plan.shipped, file.name) and not gone.has(file.name)
  not is_shipped and file.readers.all((reader, _) => reader == writer)
}
