// Reads the build file, which declares the steps, what's pinned and what's shipped.
import graph
import ./file_names { Root }
import ./syntax { BadInput, Line, quote }

// A step's position in `Plan.steps`.
pub type StepId = Size

// What the build file says is harmless for one step to take in.
pub data Accepted { paths: Set<Text> = Set(), clock: Bool = false }

pub fn Accepted.covers(self, name: Str) -> Bool {
  // Most steps accept nothing, and this is asked of every read.
  not @paths.is_empty() and file_names.covers(@paths, name)
}

pub data Step {
  name: Text,
  needs: List<StepId>,
  inputs: Set<Text>,
  outputs: Set<Text>,
  accepted: Accepted = Accepted {},
}

pub data Plan {
  root: Root,
  steps: List<Step>,  // Each comes after those that it needs.
  ids: Map<Text, StepId>,
  as_declared: List<StepId>,  // The steps in the order of the build file.
  pinned: Set<Text>,          // What's promised to be the same on every machine.
  shipped: Set<Text>,
}

// Such a device keeps nothing that's written to it, and is taken to read the same on every machine.
pub fn Plan.is_inert_device(self, name: Str) -> Bool {
  // This is asked of every event, so most are spared the making of a path.
  if not (file_names.is_outside_root(name) or @root.overlaps("dev")) { return false }

  path = @root.path_of(name)
  device = path.strip_prefix("/dev/") else return false
  device is "null" | "zero" | "tty" | "stdout" | "stderr" or device.starts_with("pts/")
}

// A step as it's written. It may need a step that's only declared further down.
data DraftStep {
  needs: List<Line> = [],
  inputs: Set<Text> = Set(),
  outputs: Set<Text> = Set(),
  accepted: Accepted = Accepted {},
}

data Draft {
  root: Root,
  steps: Map<Text, DraftStep> = Map(),
  latest_step: Text? = none,
  pinned: Set<Text> = Set(),
  shipped: Set<Text> = Set(),
}

pub fn parse(bytes: [u8]) -> Plan {
  var lines = List<Line>()
  for index, text in bytes.split('\n').list() {
    if Line.parse(index + 1, text) is some(line) { lines.push(line) }
  }

  first = lines.first() else fail BadInput { message: "the file is empty" }
  var draft = Draft { root: parse_root(first) }
  for line in lines[1..] { draft.add(line) }
  draft.finish()
}

fn parse_root(line: Line) -> Root {
  if line.keyword == "root" and line.operands is [path] and Root.of(path) is some(root) {
    return root
  }

  fail line.error("expected `root PATH` first, with the absolute path that the build ran in")
}

fn Draft.add(edit self, line: Line) {
  names = line.operands.map(path => @root.name_of(path))
  match line.keyword {
    "pin" => @pinned.extend(names)
    "ship" => @shipped.extend(names)
    "step" => @add_step(line)
    "needs" => @steps[@step_of(line)].needs.push(line)
    "inputs" => @steps[@step_of(line)].inputs.extend(names)
    "outputs" => @steps[@step_of(line)].outputs.extend(names)
    "accept" => @steps[@step_of(line)].accepted.paths.extend(names)
    "accept-clock" => {
      if not names.is_empty() { fail line.error("expected nothing after `accept-clock`") }
      @steps[@step_of(line)].accepted.clock = true
    }
    else =>
      fail line.error("expected pin, ship, step, needs, inputs, outputs, accept or accept-clock")
  }
}

fn Draft.add_step(edit self, line: Line) {
  [name] = line.operands else fail line.error("expected `step NAME`")
  if @steps.has(name) { fail line.error("step {quote(name)} is declared twice") }
  @steps[name] = DraftStep {}
  @latest_step = name
}

fn Draft.step_of(self, line: Line) -> Text {
  @latest_step else fail line.error("`{line.keyword}` has to come after a `step` line")
}

fn Draft.finish(self) -> Plan {
  if @steps.is_empty() { fail BadInput { message: "no step is declared" } }
  if @shipped.is_empty() {
    fail BadInput { message: "nothing is shipped: add `ship PATH`" }
  }

  var ids = Map<Text, StepId>(), steps = List<Step>()
  for name in @names_in_order() {
    step = @steps[name]
    needs = step.needs.flat_map(line => line.operands.map(needed => ids[needed]))
    ids[name] = steps.size
    steps.push(Step {
      name,
      needs,
      inputs: step.inputs,
      outputs: step.outputs,
      accepted: step.accepted,
    })
  }

  as_declared = @steps.map((name, _) => ids[name])
  Plan { root: @root, steps, ids, as_declared, pinned: @pinned, shipped: @shipped }
}

fn Draft.names_in_order(self) -> List<Text> {
  var edges = List<(Text, Text)>()
  for name, step in @steps {
    for line in step.needs {
      for needed in line.operands {
        if not @steps.has(needed) { fail line.error("step {quote(needed)} isn't declared") }
        edges.push((name, needed))
      }
    }
  }

  match graph.dependency_order(@steps.keys(), edges) {
    :sorted(names) => names
    :cycle(names) => {
      circle = (names + [names[0]]).map(name => quote(name)).join(" needs ")
      fail BadInput { message: "the dependencies form a cycle: {circle}" }
    }
  }
}
