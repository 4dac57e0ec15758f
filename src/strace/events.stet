// Merges the steps' logs into one ordinary trace.
import ../ordering { Order }
import ../plans { Plan, StepId }
import ../syntax { quote }
import ./calls { Touch }
import ./logs { Entry, Log }
import ./renames { Change, Tree }

type Event = touch(StepId, Touch, Text) | clock(StepId)

// Gives `print` each line of the trace. Reports are made from these very lines, so that they can't
// differ from a report on what --events prints.
pub fn write_trace<E>(plan: Plan, take by_step: Map<StepId, Log>, print: fn(Str) fails E) {
  events = expand(merge(plan, by_step))
  survey = Survey.of(plan, events)
  step_names = plan.steps.map(step => quote(step.name))
  for event in events {
    match event {
      :clock(step) => print("clock {step_names[step]}")
      :touch(step, kind, name) => if survey.keyword_for(step, kind, name) is some(keyword) {
        print("{keyword} {step_names[step]} {quote(name)}")
      }
    }
  }
}

// The sort is stable, so each log keeps its order and ties go to the step that's declared first.
fn merge(plan: Plan, take by_step: Map<StepId, Log>) -> List<(StepId, Entry)> {
  var merged = List<(StepId, Entry)>()
  for step in plan.as_declared {
    log = by_step.swap_remove(step) else continue
    for entry in take log { merged.push((step, entry)) }
  }

  merged.sort_by(((_, entry)) => entry.time)
  merged
}

fn expand(take merged: List<(StepId, Entry)>) -> List<Event> {
  var events = List<Event>(), tree = Tree.new()
  for (step, entry) in take merged {
    changes: List<Change> = match entry.action {
      :clock => {
        events.push(:clock(step))
        continue
      }
      :touch(kind, name) => [Change { kind, name }]
      :rename(from, to) => tree.rename(from, to)
      :exchange(first, second) => tree.exchange(first, second)
    }

    for change in take changes {
      tree.note(change.kind, change.name)
      events.push(:touch(step, change.kind, change.name))
    }
  }

  events
}

// What any log shows at any time, which settles what some calls count as.
data Survey {
  order: Order,
  folders: Set<Text> = Set.of(["."]),
  made_folders: Set<Text> = Set(),
  written: Set<Str> = Set(),
  changers: Map<Str, Set<StepId>> = Map(),  // The steps that write or remove each file.
  // The steps that found a folder missing, though an unordered one makes, writes or removes it.
  raced_listers: Map<Str, Set<StepId>> = Map(),
}

fn Survey.of(plan: Plan, events: [Event]) -> Survey {
  var survey = Survey { order: Order.of(plan.steps) }, listers = Map<Str, Set<StepId>>()
  for event in events {
    :touch(step, kind, name) = event else continue
    if kind is :mkdir | :list | :use_as_folder { survey.folders.add(name) }
    if kind is :mkdir { survey.made_folders.add(name) }
    if kind is :write { survey.written.add(name) }
    if kind is :write | :remove { survey.changers.get_or_insert(name, Set()).add(step) }
    if kind is :list_missing { listers.get_or_insert(name, Set()).add(step) }
  }

  // This needs the rest of the survey, since a failed mkdir or removal may count.
  var folder_changers = Map<Str, Set<StepId>>()
  for event in events {
    :touch(step, kind, name) = event else continue
    if listers.has(name)
        and survey.keyword_for(step, kind, name) is some("mkdir" | "write" | "remove") {
      folder_changers.get_or_insert(name, Set()).add(step)
    }
  }

  for name, others in folder_changers {
    survey.raced_listers[name] = listers[name].filter(step => survey.has_rival(step, others))
  }

  survey
}

fn Survey.keyword_for(self, step: StepId, kind: Touch, name: Str) -> Str? {
  match kind {
    :read | :write | :remove | :mkdir | :list => kind.name
    :remove_folder => "remove"
    :open_to_read => if @folders.has(name) { none } else { "read" }
    :use_as_folder => none
    :open_missing => {
      is_raced = @has_rival(step, try @changers.get(name))
      if is_raced and not @folders.has(name) { "read" } else { none }
    }
    :list_missing => if (try @raced_listers.get(name)).has(step) { "list" } else { none }
    :remove_missing => if @written.has(name) { "remove" } else { none }
    :mkdir_existing => if @made_folders.has(name) { "mkdir" } else { none }
  }
}

fn Survey.has_rival(self, step: StepId, others: Set<StepId>) -> Bool {
  others.any(other => @order.are_unordered(step, other))
}
