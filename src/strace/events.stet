// Merges the steps' logs into one ordinary trace.
import ../ordering { Order }
import ../plans { Plan, StepId }
import ../syntax { quote }
import ./calls { Touch }
import ./logs { Entry, Log }
import ./renames { Change, Tree }

type Event = touch(StepId, Touch, Text) | clock(StepId)

// Gives `print` each line of the trace. Reports are made from these very lines, so that they can't
// differ from a report on what --events prints.
pub fn write_trace<E>(plan: Plan, take by_step: Map<StepId, Log>, print: fn(Str) fails E) {
  events = expand(merge(plan, by_step))
  survey = Survey.of(events)
  var rivals = Rivals.of(plan, survey, events)
  step_names = plan.steps.map(step => quote(step.name))
  for event in events {
    match event {
      :clock(step) => print("clock {step_names[step]}")
      :touch(step, kind, name) => {
        keyword = keyword_of(kind) else continue
        if not survey.allows(kind, name) { continue }
        if sought_by(kind) is some(sought) and not rivals.has_any(step, sought, name) { continue }
        print("{keyword} {step_names[step]} {quote(name)}")
      }
    }
  }
}

table keyword_of(kind: Touch) -> Str? {
  :read or :open_to_read or :open_missing      => "read"
  :write                                       => "write"
  :remove or :remove_folder or :remove_missing => "remove"
  :mkdir or :mkdir_existing                    => "mkdir"
  :list or :list_missing                       => "list"
  :use_as_folder                               => none
}

// The sort is stable, so each log keeps its order and ties go to the step that's declared first.
fn merge(plan: Plan, take by_step: Map<StepId, Log>) -> List<(StepId, Entry)> {
  var merged = List<(StepId, Entry)>()
  for step in plan.as_declared {
    log = by_step.swap_remove(step) else continue
    for entry in take log { merged.push((step, entry)) }
  }

  merged.sort_by(((_, entry)) => entry.time)
  merged
}

fn expand(take merged: List<(StepId, Entry)>) -> List<Event> {
  var events = List<Event>(), tree = Tree.new()
  for (step, entry) in take merged {
    changes: List<Change> = match entry.action {
      :clock => {
        events.push(:clock(step))
        continue
      }
      :touch(kind, name) => [Change { kind, name }]
      :rename(from, to) => tree.rename(from, to)
      :exchange(first, second) => tree.exchange(first, second)
    }

    for change in take changes {
      tree.note(change.kind, change.name)
      events.push(:touch(step, change.kind, change.name))
    }
  }

  events
}

// What any log shows of a path at any time, whichever step it's in.
data Survey {
  folders: Set<Str> = Set.of(["."]),
  made_folders: Set<Str> = Set(),
  written: Set<Str> = Set(),
  removed: Set<Str> = Set(),
}

fn Survey.of(events: [Event]) -> Survey {
  var survey = Survey {}
  for event in events {
    :touch(_, kind, name) = event else continue
    if kind is :mkdir | :list | :use_as_folder { survey.folders.add(name) }
    if kind is :mkdir { survey.made_folders.add(name) }
    if kind is :write { survey.written.add(name) }
    if kind is :remove | :remove_folder { survey.removed.add(name) }
  }

  survey
}

fn Survey.is_changed(self, name: Str) -> Bool {
  @written.has(name) or @removed.has(name) or @made_folders.has(name)
}

// Whether a call can be an event, given what its path is.
fn Survey.allows(self, kind: Touch, name: Str) -> Bool {
  match kind {
    :open_to_read | :open_missing => not @folders.has(name)
    :remove_missing => @written.has(name)
    :mkdir_existing => @made_folders.has(name)
    :read | :write | :remove | :remove_folder | :mkdir | :list | :list_missing | :use_as_folder =>
      true
  }
}

// What an open looked for and found missing. Such an open is only an event if it has a rival, which
// is an unordered step that changes the path.
type Sought = file | folder

table sought_by(kind: Touch) -> Sought? {
  :open_missing => :file
  :list_missing => :folder
  else          => none
}

// Which changes make a rival. Any event that changes a folder's path does. But a mkdir or a rmdir
// shows that there was no file to read, and a failed removal took none away.
table makes_rival(change: Touch, sought: Sought) -> Bool {
  :write or :remove                 | _       => true
  :mkdir or :mkdir_existing         | :folder => true
  :remove_folder or :remove_missing | :folder => true
  _                                 | _       => false
}

type Rivals {
  order: Order,
  changes: Map<Str, Set<(StepId, Touch)>>,  // Only of the paths that an open found missing.
  // A step may look for one path many times, and thousands of others may change it. The path is
  // given by its position in `changes`.
  answers: Map<(StepId, Sought, Int), Bool> = Map(),
}

fn Rivals.of(plan: Plan, survey: Survey, events: [Event]) -> Rivals {
  var changes = Map<Str, Set<(StepId, Touch)>>()
  for event in events {
    :touch(_, kind, name) = event else continue
    if sought_by(kind) is not none and survey.is_changed(name) { changes[name] = Set() }
  }

  for event in events {
    :touch(step, kind, name) = event else continue
    if not Sought.all.any(sought => makes_rival(kind, sought)) { continue }
    edit of_path = changes.get(name) else continue
    if survey.allows(kind, name) { of_path.add((step, kind)) }
  }

  Rivals { order: Order.of(plan.steps), changes }
}

fn Rivals.has_any(edit self, step: StepId, sought: Sought, name: Str) -> Bool {
  at = @changes.position(name) else return false
  @answers.get_or_insert_by((step, sought, at), () => {
    @changes.value_at(at).any(((other, change)) => {
      makes_rival(change, sought) and @order.are_unordered(step, other)
    })
  })
}
