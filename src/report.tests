// Compares the printed report with the slow model in model.tests, on small generated builds.
import ./helpers { Outcome, checked }
import ./model {
  Action, DrawnWorld, Event, Job, Place, Waiver, World, clock_request, job_named, place_named,
  trace_text,
}
import ./read_back { Entry, entries_of }

fn report_of(world: World, waivers: [Waiver] = []) -> Text {
  checked(world.declarations(waivers), trace_text(world.events), shows_all: true).text
}

fn expect_causes(world: World, waivers: [Waiver] = []) {
  text = report_of(world, waivers)
  entries = entries_of(text)
  expected = world.expected_causes(waivers)
  left_out = if waivers.is_empty() { 0 } else { world.expected_causes([]).size - expected.size }
  expect text.starts_with("Found {expected.size} ")
  expect text.contains("Left out") == (left_out > 0)
  expect left_out == 0 or text.lines()[1].starts_with("Left out {left_out} ")
  expect entries.size == expected.size
  expect Map.of(entries, entry => (entry.title, entry.reach())) == expected
  expect entries.map(entry => -expected[entry.title].size).is_sorted()
  for entry in entries {
    count = expected[entry.title].size
    expect entry.reach_text.starts_with(if count == 0 { "no shipped file" } else { "{count} of " })
    expect entry.chains().size == count
    expect entry.chains().map(chain => chain.size).is_sorted()
  }
}

test "the report ranks the model's causes, and has their shortest chains, nearest first" (
  drawn: DrawnWorld,
) {
  expect_causes(drawn.world())
}

// Waivers that are drawn freely seldom match, so most of these are made from the events.
fn waivers_for(world: World, is_accepted: [Bool; 24], others: [Waiver; 3]) -> List<Waiver> {
  var waivers = copy others[..]
  for at, event in world.events {
    if is_accepted[at] { waivers.push(Waiver { job: event.job, place: event.place }) }
  }

  waivers
}

fn expect_readers(world: World, waivers: [Waiver]) {
  for entry in entries_of(report_of(world, waivers)) {
    (title, some(path)) = entry.title.cut_last(' ') else panic("a title has several words")
    if title is "race on" | "clock request in" { continue }

    place = place_named(path)
    for job in Job.all {
      is_taken_in = world.reads(job, place) and world.input_title(job, place) == title
      is_waived = waivers.any(waiver => waiver.covers(job, place))
      expect entry.lines[0].contains(job.label) == (is_taken_in and not is_waived)
      expect not (is_waived and entry.chains().any(chain => chain.get(1) == job.label))
    }
  }
}

test "a cause keeps just the steps that don't accept it, and is counted if it has none" (
  drawn: DrawnWorld,
  is_accepted: [Bool; 24],
  others: [Waiver; 3],
) {
  world = drawn.world()
  waivers = waivers_for(world, is_accepted, others)
  expect_causes(world, waivers)
  expect_readers(world, waivers)
}

// Events that are drawn freely mostly make a file afresh, so here every write follows a read.
test "steps that read and add to one old file are named as the model says" (
  dependencies: List<(Job, Job)>,
  after_reading: [Action; 5],
  accepting: [Job?; 2],
) {
  place = each(Place.source, Place.manual)
  var world = World { dependencies, events: [] }
  for at, job in Job.all {
    world.events.push(Event { job, place, action: :read })
    world.events.push(Event { job, place, action: after_reading[at] })
  }

  // This gives the old file a shipped one to reach.
  world.events.push(Event { job: :a, place: :app, action: :write })

  waivers = accepting.filter_map(job => Waiver { job: try job, place })
  expect_causes(world, waivers)
  expect_readers(world, waivers)
}

test "accepting changes no race and no disagreement" (
  drawn: DrawnWorld,
  is_accepted: [Bool; 24],
  others: [Waiver; 3],
) {
  world = drawn.world()
  accepting = report_of(world, waivers_for(world, is_accepted, others))
  expect races_and_disagreements(accepting) == races_and_disagreements(report_of(world))
}

fn races_and_disagreements(text: Str) -> (List<Entry>, Str?) {
  raced = entries_of(text).filter(entry => entry.title.starts_with("race on"))
  (raced, text.cut_text("disagree:").1)
}

// Where each step leaves its work for others to read.
const products: [Place; 5] = [:object, :app, :nested, :log, :manual]

// Events that are drawn freely seldom make a long chain, so here each step reads two others' work.
fn relay(sources: [(Job, Job); 5], take dependencies: List<(Job, Job)>) -> World {
  var events = List<Event>()
  for at, job in Job.all {
    (first, second) = sources[at]
    events.push(clock_request(job))
    events.push(Event { job, place: products[Int(first)], action: :read })
    events.push(Event { job, place: products[Int(second)], action: :read })
    events.push(Event { job, place: products[at], action: :write })
  }

  World { dependencies, events }
}

test "chains are the shortest where steps pass their work along" (sources: [(Job, Job); 5]) {
  expect_causes(relay(sources, []))
}

test "work that's handed around a ring of all the steps, with any two dependencies of one step" {
  stride = each(1..5)
  var sources = [(Job.a, Job.a); 5]
  for at in 0..5 {
    previous = Job.all[(at + stride) % 5]
    sources[at] = (previous, previous)
  }

  job = each(Job.all)
  expect_causes(relay(sources, [(job, each(Job.all)), (job, each(Job.all))]))
}

test "a cause reaches all that it can in some run, and nothing through a step that's over" (
  sources: [(Job, Job); 5],
  dependencies: [(Job, Job); 3],
) {
  world = relay(sources, copy dependencies[..])
  entries = entries_of(report_of(world))
  for job in Job.all {
    request = entries.first_where(entry => entry.title == "clock request in {job.label}")
      else panic("every step asks for the time")
    reached = Set.of(request.reach().keys())
    expect reached.has_all(world.trail_ends([job], in_one_run: true))
    expect world.trail_ends([job], in_one_run: false).has_all(reached)
    for chain in request.chains() {
      expect not Job.all.any(other => chain.has(other.label) and world.waits_for(job, other))
    }
  }

  expect_causes(world)
}

test "a cause that several steps see has the shortest chains that don't go back in time" (
  sources: [(Job, Job); 5],
) {
  // Step b ships a file, and each of the later steps waits for it in turn. That step and one other
  // both read a host file.
  (late, other) = (each(Job.c, Job.d, Job.e), each(Job.all))
  var world = relay(sources, [(late, :b)])
  world.events.push(Event { job: late, place: :host, action: :read })
  world.events.push(Event { job: other, place: :host, action: :read })
  expect_causes(world)
  expect_traced_links(world)
}

fn expect_luck(world: World) {
  entries = entries_of(report_of(world))
  for place in Place.all {
    lines = entries.first_where(entry => entry.title == "race on {place.path}")?.lines else []
    for job in Job.all {
      said = lines.filter_map(line => line.strip_prefix("lucky order: {job.label} came after "))
      named = said.map(names => Job.all.filter(writer => names.contains(writer.label)))
      expected = [world.lucky_writers(job, place), world.lucky_makers(job, place)]
      expect named == expected.filter(jobs => not jobs.is_empty())
    }
  }
}

test "an order is called lucky exactly when unordered writes came first" (drawn: DrawnWorld) {
  expect_luck(drawn.world())
}

fn expect_racing_pairs(world: World) {
  entries = entries_of(report_of(world))
  for place in Place.all {
    var named = Set<Text>()
    for entry in entries.filter(entry => entry.title == "race on {place.path}") {
      for line in entry.lines {
        (action, some(rivals)) = line.cut_text(" it, unordered with ") else continue
        named.extend(
          Job.all.filter(job => rivals.contains(job.label)).map(job => "{action} {job.label}")
        )
      }
    }

    expect named == world.race_lines(place)
  }
}

test "the report names exactly the pairs of steps that race" (drawn: DrawnWorld) {
  expect_racing_pairs(drawn.world())
}

fn expect_traced_links(world: World) {
  for entry in entries_of(report_of(world)) {
    for chain in entry.chains() {
      expect entry.title.ends_with(if chain[0] == "clock" { chain[1] } else { chain[0] })
      for at in 1..chain.size by 2 {
        job = job_named(chain[at])
        expect chain[at - 1] == "clock"
          or world.reads(job, place_named(chain[at - 1]))
          or (at == 1
            and entry.title.starts_with("race on")
            and not world.folder_rivals(job, place_named(chain[0])).is_empty())
        expect world.writes(job, place_named(chain[at + 1]))
        expect not world.waits_for(job_named(chain[1]), job)
        expect at == 1 or not world.waits_for(job_named(chain[at - 2]), job)
      }
    }
  }
}

test "every link of a chain is in the trace, and none runs against the declared order" (
  drawn: DrawnWorld,
) {
  expect_traced_links(drawn.world())
}

// Events that are drawn freely seldom meet at one folder, so these keep to a few places.
table Nook | place: Place {
  outer    | :obj_entry
  inner    | :lib_entry
  object   | :object
  nested   | :nested
  listing  | :objects
  app      | :app
}

test "steps that crowd into two nested folders race as the model says" (
  dependencies: List<(Job, Job)>,
  deeds: [(Job, Nook, Action); 18],
) {
  events = deeds.map(((job, nook, action)) => Event { job, place: nook.place, action })

  // The clock request is a cause that's followed through the folders.
  world = World { dependencies, events: events + [clock_request(:a)] }
  expect_racing_pairs(world)
  expect_causes(world)
  expect_luck(world)
  expect_traced_links(world)
}

test "the order of the steps in a trace changes only what's called lucky" (
  drawn: DrawnWorld,
  turns: [u8; 5],
) {
  world = drawn.world()
  var reordered = copy world
  reordered.events.sort_by(event => turns[Int(event.job)])
  expect without_luck(report_of(reordered)) == without_luck(report_of(world))
}

fn without_luck(text: Str) -> Text {
  text.lines().filter(line => not line.contains("lucky order")).join("\n")
}

test "reading and writing devices changes no cause, rank, chain or undeclared output" (
  drawn: DrawnWorld,
) {
  world = drawn.world()
  root = each("/b", "/", "/dev")
  declarations = world.declarations() + each("", "; pin /dev/null", "; ship /dev")
  others = world.events.filter(event => event.place?.nature != :device)
  expect findings(root, declarations, world.events) == findings(root, declarations, others)
}

test "a terminal follows every rule of /dev/null" (drawn: DrawnWorld) {
  world = drawn.world()
  device = each("/dev/tty", "/dev/stdout", "/dev/stderr", "/dev/pts/3")
  declarations = world.declarations() + "; outputs ../dev/null; ship ../dev/null"
  events = trace_text(world.events) + "; list a /dev/pts"
  with_null = checked(declarations, events)
  expect checked(declarations.replace("../dev/null", device), events.replace("../dev/null", device))
    == Outcome { ..with_null, text: with_null.text.replace(" /dev/null", " {device}") }
}

// Returns the report's lines, apart from those about what the trace lacks.
fn findings(root: Str, declarations: Str, events: [Event]) -> List<Text> {
  if events.is_empty() { return ["Found 0 possible causes of variation."] }

  text = checked(declarations, trace_text(events), shows_all: true, root: root).text
  text.lines().map(line => copy line).filter(line => {
    if line.starts_with("- ") { return line.contains("wrote undeclared outputs") }
    not line.is_empty() and not line.starts_with("The ")
  })
}

test "every cause is shown without --all too" (drawn: DrawnWorld) {
  world = drawn.world()

  // With five steps and two shipped files, no cause has a list that's long enough to shorten.
  shortened = checked(world.declarations(), trace_text(world.events)).text
  expect entries_of(shortened) == entries_of(report_of(world))
}

test "every name in the report is quoted, so that none can forge a line" {
  declarations = `ship $'s\n' $'u\n'; step $'a\n'; outputs $'o\n'`
  events = `read $'a\n' $'/h\n'; list $'a\n' /; list $'a\n' $'d\n'; write $'a\n' $'s\n'`
  expect checked(declarations, events).text.lines().filter(line => not line.is_empty()) == [
    "Found 3 possible causes of variation. 3 can reach a shipped file.",
    "The trace doesn't cover all that's declared, so causes may be missing.",
    "1. listing of /: reaches 1 of 1 shipped file",
    `   listed by [$'a\x0a']: the order of its names depends on the file system`,
    `   chain: / -> [$'a\x0a'] -> $'s\x0a'`,
    `2. host file $'/h\x0a': reaches 1 of 1 shipped file`,
    `   read by [$'a\x0a']: it's outside the build folder and isn't pinned`,
    `   chain: $'/h\x0a' -> [$'a\x0a'] -> $'s\x0a'`,
    `3. listing of $'d\x0a/': reaches 1 of 1 shipped file`,
    `   listed by [$'a\x0a']: the order of its names depends on the file system`,
    `   chain: $'d\x0a/' -> [$'a\x0a'] -> $'s\x0a'`,
    "The declarations and the trace disagree:",
    `- $'u\x0a' is shipped, but no step wrote it and no pin names it`,
    `- [$'a\x0a'] never wrote its declared outputs: $'o\x0a'`,
    `- [$'a\x0a'] wrote undeclared outputs: $'s\x0a'`,
  ]
}
