// Compares the printed report with a slow model, on small generated builds. The model works on the
// generated values, and shares no code with the checker.
import ./dependencies { declare, needs }
import ./helpers { Outcome, checked }

table Job | label: Str {
  a       | "[a]"
  b       | "[b]"
  c       | "[c]"
  d       | "[d]"
  e       | "[e]"
}

// A device keeps nothing that's written to it, and reads the same on every machine.
type Nature = file | folder | device

// Each device's spelling names it whether the root is /b, / or /dev. An entry is a folder's own
// path, which is read or written as a file is.
table Place | path: Str       | spelling: Str       | nature: Nature {
  source    | "src/x"         | "/b/src/x"          | :file
  object    | "obj/x"         | "./obj//x"          | :file
  nested    | "obj/lib/y"     | "obj/lib/y"         | :file
  log       | "log"           | "../b/log"          | :file
  app       | "out/app"       | "out/app"           | :file
  manual    | "out/manual"    | "src/../out/manual" | :file
  host      | "/etc/x"        | "../etc/x"          | :file
  tool      | "/usr/cc"       | "/usr/cc"           | :file
  own_null  | "dev/null"      | "/b/dev/null"       | :file
  shm_null  | "/dev/shm/null" | "/dev/shm/null"     | :file
  obj_entry | "obj"           | "obj/"              | :file
  lib_entry | "obj/lib"       | "obj/./lib"         | :file
  dev_entry | "/dev"          | "/dev/shm/.."       | :file
  objects   | "obj/"          | "obj"               | :folder
  libraries | "obj/lib/"      | "/b/obj/lib/"       | :folder
  devices   | "/dev/"         | "/dev"              | :folder
  null      | "/dev/null"     | "../dev/null"       | :device
  zero      | "/dev/zero"     | "/dev//./zero"      | :device
}

type Action = read | write | mkdir | remove

// Whatever the action, a folder is only ever listed, and none is the clock.
data Event { job: Job, place: Place?, action: Action }

// Whether it takes in something that's kept there.
fn Event.reads(self, place: Place) -> Bool {
  match place.nature {
    :file => @place == place and @action is :read
    :folder => @place == place
    :device => false
  }
}

// Whether it changes what's kept there.
fn Event.writes(self, place: Place) -> Bool {
  touched = @place else return false
  if @action is :read or touched.nature is not :file { return false }
  touched == place or (place.nature is :folder and "{touched.path}/".starts_with(place.path))
}

// Whether it writes a folder's own path.
fn Event.makes_or_removes(self, folder: Place) -> Bool {
  @writes(folder) and @place is some(touched) and "{touched.path}/" == folder.path
}

fn Event.writes_into(self, folder: Place) -> Bool {
  folder.nature is :folder and @writes(folder) and not @makes_or_removes(folder)
}

// A step accepts a place and all that's below it, or with none, the clock.
data Waiver { job: Job, place: Place? }

fn Waiver.line(self) -> Text {
  if @place is some(place) { "accept {place.spelling}" } else { "accept-clock" }
}

fn Waiver.covers(self, job: Job, place: Place) -> Bool {
  named = @place else return false
  @job == job and "{place.path}/".starts_with("{named.path.trim_suffix("/")}/")
}

data World { dependencies: List<(Job, Job)>, events: [Event; 24] }

fn World.declarations(self, waivers: [Waiver] = []) -> Text {
  var declarations = "ship out; pin /usr"
  for job in reverse Job.all {
    declarations.add(declare(@dependencies, job, Job.all))
    if job is :a | :b { declarations.add("; inputs src") }
    if job is :a { declarations.add("; outputs src/x") }
    if job is :b | :c { declarations.add("; outputs src out") }
    for waiver in waivers {
      if waiver.job == job { declarations.add("; {waiver.line()}") }
    }
  }

  declarations
}

fn trace_text(events: [Event]) -> Text {
  lines = events.map(event => match event.place {
    none => "clock {event.job.name}"
    some(place) if place.nature is :folder => "list {event.job.name} {place.spelling}"
    some(place) => "{event.action.name} {event.job.name} {place.spelling}"
  })

  lines.join("\n")
}

fn World.report(self, waivers: [Waiver] = []) -> Text {
  checked(@declarations(waivers), trace_text(@events), shows_all: true).text
}

fn World.waits_for(self, later: Job, earlier: Job) -> Bool {
  Job.all.any(
    job => needs(@dependencies, later, job) and (job == earlier or @waits_for(job, earlier))
  )
}

fn World.are_apart(self, a: Job, b: Job) -> Bool {
  a != b and not @waits_for(a, b) and not @waits_for(b, a)
}

fn World.reads(self, job: Job, place: Place) -> Bool {
  @events.any(event => event.job == job and event.reads(place))
}

fn World.writes(self, job: Job, place: Place) -> Bool {
  @events.any(event => event.job == job and event.writes(place))
}

fn World.makes(self, job: Job, place: Place) -> Bool {
  first = @events.first_where(event => event.job == job and event.place == place) else return false
  first.action is not :read
}

// Returns what a step does to a place, apart from removing it.
fn World.actions_on(self, job: Job, place: Place) -> List<Action> {
  @events
    .filter(event => event.job == job and event.place == place and event.action is not :remove)
    .map(event => event.action)
}

// Whether two steps' writes clash, which two `mkdir` lines never do.
fn World.clash(self, a: Job, b: Job, place: Place) -> Bool {
  place.nature is :file
    and @are_apart(a, b)
    and [a, b].all(job => @writes(job, place))
    and @events.any(event => {
      [a, b].has(event.job) and event.place == place and event.action is :write | :remove
    })
}

// Returns the events that come before a step first writes into a folder, if it ever does.
fn World.before_filling(self, job: Job, folder: Place) -> [Event]? {
  first = try @events.find_where(event => event.job == job and event.writes_into(folder))
  @events[..first]
}

// Returns the steps that a step races with by writing into a folder.
fn World.folder_rivals(self, job: Job, folder: Place) -> List<Job> {
  earlier = @before_filling(job, folder) else return []
  own_path = @events.filter(event => event.makes_or_removes(folder))
  is_excused = own_path.any(event => {
    event.action is :mkdir
      and (@waits_for(job, event.job) or (event.job == job and earlier.has(event)))
  })

  racing = own_path.filter(
    event => @are_apart(job, event.job) and (event.action is :write | :remove or not is_excused)
  )
  Job.all.filter(rival => racing.any(event => event.job == rival))
}

// The shipped files that a cause reaches, each with the fewest steps that it takes.
type Reach = Map<Text, Int>

fn World.is_gone(self, place: Place) -> Bool {
  events = @events.filter(event => event.place == place)
  for at, event in events {
    if event.action is not :write { continue }
    is_followed = events[at..].has(Event { ..event, action: :remove })
      or events.any(other => other.action is :remove and @waits_for(other.job, event.job))
    if not is_followed { return false }
  }

  events.any(event => event.action is :remove)
}

// Spreads variation from each of some steps, by one step in each round.
fn World.shipped_from(self, starts: [Job], itself: Place?) -> Reach {
  shipped = [Place.app, Place.manual].filter(place => {
    @events.any(event => event.place == place and event.action is not :mkdir)
      and not @is_gone(place)
  })

  var reach = Reach()
  if itself is some(place) and shipped.has(place) { reach[place.path] = 0 }
  for start in starts {
    var jobs: List<Job> = [start]
    open = Job.all.filter(job => not @waits_for(start, job))
    for round in 1..=Job.all.size {
      for place in shipped.filter(place => jobs.any(job => @writes(job, place))) {
        reach[place.path] = min(round, reach.get(place.path) else round)
      }

      jobs = open.filter(job => jobs.any(from => @hands_over(from, job)))
    }
  }

  reach
}

fn World.hands_over(self, from: Job, to: Job) -> Bool {
  not @waits_for(from, to) and Place.all.any(place => @writes(from, place) and @reads(to, place))
}

// Returns each cause's title, with the shipped files that it reaches.
fn World.expected_causes(self, waivers: [Waiver]) -> Map<Text, Reach> {
  var expected = Map<Text, Reach>()
  for event in @events.filter(event => event.place is none) {
    if waivers.has(Waiver { job: event.job, place: none }) { continue }
    expected["clock request in {event.job.label}"] = @shipped_from([event.job], none)
  }

  for place in Place.all {
    if not @race_lines(place).is_empty() { expected["race on {place.path}"] = @race_reach(place) }

    readers = Job.all.filter(job => {
      @reads(job, place) and not waivers.any(waiver => waiver.covers(job, place))
    })

    itself: Place? = if Job.all.any(job => @makes(job, place)) { none } else { place }
    for title in readers.filter_map(job => @input_title(job, place)) {
      jobs = readers.filter(job => @input_title(job, place) == title)
      expected["{title} {place.path}"] = @shipped_from(jobs, itself)
    }
  }

  expected
}

fn World.is_built_for(self, job: Job, place: Place) -> Bool {
  Job.all.any(other => @writes(other, place) and @waits_for(job, other))
    or Job.all.any(other => @makes(other, place) and not @waits_for(other, job))
}

fn World.adds_to_old_output(self, job: Job, place: Place) -> Bool {
  // Only b's outputs name the source no more closely than its inputs do.
  (job, place) is (:a | :c, :source) | (:b | :c, :app | :manual)
    and @actions_on(job, place).any(action => action is not :read)
    and not @is_built_for(job, place)
}

fn World.input_title(self, job: Job, place: Place) -> Text? {
  if place.nature is :folder { return "listing of" }
  if place is :tool or @is_built_for(job, place) { return none }
  if place is :host | :shm_null | :dev_entry { return "host file" }
  if Job.all.any(other => @actions_on(other, place) is [:write | :mkdir, ..]) {
    return "leftover file"
  }

  if Job.all.any(other => @adds_to_old_output(other, place)) { return "leftover file" }
  if place is :source and job is :a | :b { none } else { "undeclared input" }
}

fn World.race_reach(self, place: Place) -> Reach {
  var jobs = Job.all.filter(job => not @folder_rivals(job, place).is_empty()), itself: Place? = none
  readers = Job.all.filter(job => @reads(job, place))
  writers = Job.all.filter(job => @writes(job, place))
  for a in writers {
    jobs += readers.filter(job => @are_apart(a, job))
    for b in writers.filter(b => @clash(a, b, place)) {
      itself = place
      jobs += readers.filter(job => not @waits_for(a, job) and not @waits_for(b, job))
    }
  }

  @shipped_from(jobs, itself)
}

// Returns a line such as "[a] reads [b]" for each step and each writer that it races with.
fn World.race_lines(self, place: Place) -> Set<Text> {
  var lines = Set<Text>()
  for job in Job.all {
    for rival in Job.all.filter(rival => @writes(rival, place) and @are_apart(job, rival)) {
      verb = if place.nature is :folder { "lists" } else { "reads" }
      if @reads(job, place) { lines.add("{job.label} {verb} {rival.label}") }
      if @clash(job, rival, place) { lines.add("{job.label} writes {rival.label}") }
    }

    for rival in @folder_rivals(job, place) { lines.add("{job.label} writes into {rival.label}") }
  }

  lines
}

// Returns the writers that make a step's read lucky.
fn World.lucky_writers(self, job: Job, place: Place) -> List<Job> {
  first_read = @events.find_where(event => event.job == job and event.reads(place)) else return []
  earlier = @events[..first_read].filter(event => event.writes(place)).map(event => event.job)
  if place.nature is :file and earlier.has(job) { return [] }
  Job.all.filter(other => @are_apart(job, other) and earlier.has(other))
}

// Returns the rivals that make a step's write into a folder lucky.
fn World.lucky_makers(self, job: Job, folder: Place) -> List<Job> {
  earlier = @before_filling(job, folder) else return []
  @folder_rivals(job, folder)
    .filter(rival => earlier.any(event => event.job == rival and event.makes_or_removes(folder)))
}

// One cause, as it's read back from the report.
data Entry { title: Text, reach_text: Text, lines: List<Text> }

fn entries_of(text: Str) -> List<Entry> {
  text.split_text("\n\n").filter_map(block => {
    (heading, some(rest)) = block.cut_text(": reaches ") else return none
    lines = rest.lines().map(line => copy line.trim())
    Entry { title: try heading.cut(' ').1, reach_text: lines[0], lines: lines[1..] }
  })
}

fn Entry.chains(self) -> List<List<Text>> {
  @lines.filter_map(line => {
    chain = try line.strip_prefix("chain: ")
    chain.trim_suffix(" is itself shipped").split_text(" -> ").map(item => copy item)
  })
}

fn Entry.reach(self) -> Reach {
  Map.of(@chains(), chain => (chain[chain.size - 1], chain.size / 2))
}

fn expect_causes(world: World, waivers: [Waiver] = []) {
  text = world.report(waivers)
  entries = entries_of(text)
  expected = world.expected_causes(waivers)
  left_out = if waivers.is_empty() { 0 } else { world.expected_causes([]).size - expected.size }
  expect text.starts_with("Found {expected.size} ")
  expect text.contains("Left out") == (left_out > 0)
  expect left_out == 0 or text.lines()[1].starts_with("Left out {left_out} ")
  expect entries.size == expected.size
  expect Map.of(entries, entry => (entry.title, entry.reach())) == expected
  expect entries.map(entry => -expected[entry.title].size).is_sorted()
  for entry in entries {
    count = expected[entry.title].size
    expect entry.reach_text.starts_with(if count == 0 { "no shipped file" } else { "{count} of " })
    expect entry.chains().size == count
    expect entry.chains().map(chain => chain.size).is_sorted()
  }
}

test "the report ranks the model's causes, and has their shortest chains, nearest first" (
  world: World,
) {
  expect_causes(world)
}

// Waivers that are drawn freely seldom match, so most of these are made from the events.
fn World.waivers(self, is_accepted: [Bool; 24], others: [Waiver; 3]) -> List<Waiver> {
  var waivers = copy others[..]
  for at, event in @events {
    if is_accepted[at] { waivers.push(Waiver { job: event.job, place: event.place }) }
  }

  waivers
}

fn expect_readers(world: World, waivers: [Waiver]) {
  for entry in entries_of(world.report(waivers)) {
    (title, some(path)) = entry.title.cut_last(' ') else panic("a title has several words")
    if title is "race on" | "clock request in" { continue }

    place = place_named(path)
    for job in Job.all {
      is_taken_in = world.reads(job, place) and world.input_title(job, place) == title
      is_waived = waivers.any(waiver => waiver.covers(job, place))
      expect entry.lines[0].contains(job.label) == (is_taken_in and not is_waived)
      expect not (is_waived and entry.chains().any(chain => chain.get(1) == job.label))
    }
  }
}

test "a cause keeps just the steps that don't accept it, and is counted if it has none" (
  world: World,
  is_accepted: [Bool; 24],
  others: [Waiver; 3],
) {
  waivers = world.waivers(is_accepted, others)
  expect_causes(world, waivers)
  expect_readers(world, waivers)
}

// Events that are drawn freely mostly make a file afresh, so here every write follows a read.
test "steps that read and add to one old file are named as the model says" (
  dependencies: List<(Job, Job)>,
  after_reading: [Action; 5],
  accepting: [Job?; 2],
) {
  place = each(Place.source, Place.manual)
  var world = World { dependencies, events: [Event { job: :a, place: :app, action: :write }; 24] }
  for at, job in Job.all {
    world.events[2 * at] = Event { job, place, action: :read }
    world.events[2 * at + 1] = Event { job, place, action: after_reading[at] }
  }

  waivers = accepting.filter_map(job => Waiver { job: try job, place })
  expect_causes(world, waivers)
  expect_readers(world, waivers)
}

test "accepting changes no race and no disagreement" (
  world: World,
  is_accepted: [Bool; 24],
  others: [Waiver; 3],
) {
  accepting = world.report(world.waivers(is_accepted, others))
  expect races_and_disagreements(accepting) == races_and_disagreements(world.report())
}

fn races_and_disagreements(text: Str) -> (List<Entry>, Str?) {
  raced = entries_of(text).filter(entry => entry.title.starts_with("race on"))
  (raced, text.cut_text("disagree:").1)
}

// Where each step leaves its work for others to read.
const products: [Place; 5] = [:object, :app, :nested, :log, :manual]

// Events that are drawn freely seldom make a long chain, so here each step reads two others' work.
fn relay(sources: [(Job, Job); 5], take dependencies: List<(Job, Job)>) -> World {
  var events = [Event { job: :a, place: none, action: :read }; 24]
  for at, job in Job.all {
    (first, second) = sources[at]
    events[4 * at] = Event { job, place: none, action: :read }
    events[4 * at + 1] = Event { job, place: products[Int(first)], action: :read }
    events[4 * at + 2] = Event { job, place: products[Int(second)], action: :read }
    events[4 * at + 3] = Event { job, place: products[at], action: :write }
  }

  World { dependencies, events }
}

test "chains are the shortest where steps pass their work along" (sources: [(Job, Job); 5]) {
  expect_causes(relay(sources, []))
}

test "work that's handed around a ring of all the steps, with any two dependencies of one step" {
  stride = each(1..5)
  var sources = [(Job.a, Job.a); 5]
  for at in 0..5 {
    previous = Job.all[(at + stride) % 5]
    sources[at] = (previous, previous)
  }

  job = each(Job.all)
  expect_causes(relay(sources, [(job, each(Job.all)), (job, each(Job.all))]))
}

// Returns the shipped files at the end of each way to go on from a trail of steps. With
// `in_one_run`, no step may have to finish before any that's earlier on the trail. Without it, only
// the trail's first step counts.
fn World.trail_ends(self, trail: List<Job>, in_one_run: Bool) -> Set<Text> {
  last = trail[trail.size - 1]
  written = [Place.app, Place.manual].filter(place => @writes(last, place))
  var ends = Set<Text>.of(written.map(place => copy place.path))
  started = trail.first_items(if in_one_run { trail.size } else { 1 })
  for next in Job.all.filter(job => not trail.has(job) and @hands_over(last, job)) {
    if started.any(job => @waits_for(job, next)) { continue }
    ends.add_all(@trail_ends(trail + [next], in_one_run))
  }

  ends
}

test "a cause reaches all that it can in some run, and nothing through a step that's over" (
  sources: [(Job, Job); 5],
  dependencies: [(Job, Job); 3],
) {
  world = relay(sources, copy dependencies[..])
  entries = entries_of(world.report())
  for job in Job.all {
    request = entries.first_where(entry => entry.title == "clock request in {job.label}")
      else panic("every step asks for the time")
    reached = Set.of(request.reach().keys())
    expect reached.has_all(world.trail_ends([job], in_one_run: true))
    expect world.trail_ends([job], in_one_run: false).has_all(reached)
    for chain in request.chains() {
      expect not Job.all.any(other => chain.has(other.label) and world.waits_for(job, other))
    }
  }

  expect_causes(world)
}

test "a cause that several steps see has the shortest chains that don't go back in time" (
  sources: [(Job, Job); 5],
) {
  // Step b ships a file, and each of the later steps waits for it in turn.
  (late, other) = (each(Job.c, Job.d, Job.e), each(Job.all))
  var world = relay(sources, [(late, :b)])
  world.events[20] = Event { job: late, place: :host, action: :read }
  world.events[21] = Event { job: other, place: :host, action: :read }
  expect_causes(world)
  expect_traced_links(world)
}

fn expect_luck(world: World) {
  entries = entries_of(world.report())
  for place in Place.all {
    lines = entries.first_where(entry => entry.title == "race on {place.path}")?.lines else []
    for job in Job.all {
      said = lines.filter_map(line => line.strip_prefix("lucky order: {job.label} came after "))
      named = said.map(names => Job.all.filter(writer => names.contains(writer.label)))
      expected = [world.lucky_writers(job, place), world.lucky_makers(job, place)]
      expect named == expected.filter(jobs => not jobs.is_empty())
    }
  }
}

test "an order is called lucky exactly when unordered writes came first" (world: World) {
  expect_luck(world)
}

fn expect_racing_pairs(world: World) {
  entries = entries_of(world.report())
  for place in Place.all {
    var named = Set<Text>()
    for entry in entries.filter(entry => entry.title == "race on {place.path}") {
      for line in entry.lines {
        (action, some(rivals)) = line.cut_text(" it, unordered with ") else continue
        named.extend(
          Job.all.filter(job => rivals.contains(job.label)).map(job => "{action} {job.label}")
        )
      }
    }

    expect named == world.race_lines(place)
  }
}

test "the report names exactly the pairs of steps that race" (world: World) {
  expect_racing_pairs(world)
}

fn job_named(label: Str) -> Job {
  Job.all.first_where(job => job.label == label) else panic("no such step")
}

fn place_named(path: Str) -> Place {
  Place.all.first_where(place => place.path == path) else panic("no such file")
}

fn expect_traced_links(world: World) {
  for entry in entries_of(world.report()) {
    for chain in entry.chains() {
      expect entry.title.ends_with(if chain[0] == "clock" { chain[1] } else { chain[0] })
      for at in 1..chain.size by 2 {
        job = job_named(chain[at])
        expect chain[at - 1] == "clock"
          or world.reads(job, place_named(chain[at - 1]))
          or (at == 1
            and entry.title.starts_with("race on")
            and not world.folder_rivals(job, place_named(chain[0])).is_empty())
        expect world.writes(job, place_named(chain[at + 1]))
        expect not world.waits_for(job_named(chain[1]), job)
        expect at == 1 or not world.waits_for(job_named(chain[at - 2]), job)
      }
    }
  }
}

test "every link of a chain is in the trace, and none runs against the declared order" (
  world: World,
) {
  expect_traced_links(world)
}

// Events that are drawn freely seldom meet at one folder, so these keep to a few places.
table Nook | place: Place {
  outer    | :obj_entry
  inner    | :lib_entry
  object   | :object
  nested   | :nested
  listing  | :objects
  app      | :app
}

test "steps that crowd into two nested folders race as the model says" (
  dependencies: List<(Job, Job)>,
  deeds: [(Job, Nook, Action); 18],
) {
  var world = World { dependencies, events: [Event { job: :a, place: none, action: :read }; 24] }
  for at, (job, nook, action) in deeds {
    world.events[at] = Event { job, place: nook.place, action }
  }

  expect_racing_pairs(world)
  expect_causes(world)
  expect_luck(world)
  expect_traced_links(world)
}

test "the order of the steps in a trace changes only what's called lucky" (
  world: World,
  turns: [u8; 5],
) {
  var reordered = copy world
  reordered.events.sort_by(event => turns[Int(event.job)])
  expect without_luck(reordered.report()) == without_luck(world.report())
}

fn without_luck(text: Str) -> Text {
  text.lines().filter(line => not line.contains("lucky order")).join("\n")
}

test "reading and writing devices changes no cause, rank, chain or undeclared output" (
  world: World,
) {
  root = each("/b", "/", "/dev")
  declarations = world.declarations() + each("", "; pin /dev/null", "; ship /dev")
  others = world.events.filter(event => event.place?.nature != :device)
  expect findings(root, declarations, world.events) == findings(root, declarations, others)
}

test "a terminal follows every rule of /dev/null" (world: World) {
  device = each("/dev/tty", "/dev/stdout", "/dev/stderr", "/dev/pts/3")
  declarations = world.declarations() + "; outputs ../dev/null; ship ../dev/null"
  events = trace_text(world.events) + "; list a /dev/pts"
  with_null = checked(declarations, events)
  expect checked(declarations.replace("../dev/null", device), events.replace("../dev/null", device))
    == Outcome { ..with_null, text: with_null.text.replace(" /dev/null", " {device}") }
}

// Returns the report's lines, apart from those about what the trace lacks.
fn findings(root: Str, declarations: Str, events: [Event]) -> List<Text> {
  if events.is_empty() { return ["Found 0 possible causes of variation."] }

  text = checked(declarations, trace_text(events), shows_all: true, root: root).text
  text.lines().map(line => copy line).filter(line => {
    if line.starts_with("- ") { return line.contains("wrote undeclared outputs") }
    not line.is_empty() and not line.starts_with("The ")
  })
}

test "every cause is shown without --all too" (world: World) {
  // With five steps and two shipped files, no cause has a list that's long enough to shorten.
  shortened = checked(world.declarations(), trace_text(world.events)).text
  expect entries_of(shortened) == entries_of(world.report())
}

test "every name in the report is quoted, so that none can forge a line" {
  declarations = `ship $'s\n' $'u\n'; step $'a\n'; outputs $'o\n'`
  events = `read $'a\n' $'/h\n'; list $'a\n' /; list $'a\n' $'d\n'; write $'a\n' $'s\n'`
  expect checked(declarations, events).text.lines().filter(line => not line.is_empty()) == [
    "Found 3 possible causes of variation. 3 can reach a shipped file.",
    "The trace doesn't cover all that's declared, so causes may be missing.",
    "1. listing of /: reaches 1 of 1 shipped file",
    `   listed by [$'a\x0a']: the order of its names depends on the file system`,
    `   chain: / -> [$'a\x0a'] -> $'s\x0a'`,
    `2. host file $'/h\x0a': reaches 1 of 1 shipped file`,
    `   read by [$'a\x0a']: it's outside the build folder and isn't pinned`,
    `   chain: $'/h\x0a' -> [$'a\x0a'] -> $'s\x0a'`,
    `3. listing of $'d\x0a/': reaches 1 of 1 shipped file`,
    `   listed by [$'a\x0a']: the order of its names depends on the file system`,
    `   chain: $'d\x0a/' -> [$'a\x0a'] -> $'s\x0a'`,
    "The declarations and the trace disagree:",
    `- $'u\x0a' is shipped, but no step wrote it and no pin names it`,
    `- [$'a\x0a'] never wrote its declared outputs: $'o\x0a'`,
    `- [$'a\x0a'] wrote undeclared outputs: $'s\x0a'`,
  ]
}
