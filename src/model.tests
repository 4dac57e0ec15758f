// Small generated builds, and a slow model of what their reports should say. The model works on the
// generated values, and shares no code with the checker.
import ./dependencies { declare, needs }

pub table Job | label: Str {
  a           | "[a]"
  b           | "[b]"
  c           | "[c]"
  d           | "[d]"
  e           | "[e]"
}

// A device keeps nothing that's written to it, and reads the same on every machine.
pub type Nature = file | folder | device

// Each device's spelling names it whether the root is /b, / or /dev. An entry is a folder's own
// path, which is read or written as a file is.
pub table Place | path: Str       | spelling: Str       | nature: Nature {
  source        | "src/x"         | "/b/src/x"          | :file
  object        | "obj/x"         | "./obj//x"          | :file
  nested        | "obj/lib/y"     | "obj/lib/y"         | :file
  log           | "log"           | "../b/log"          | :file
  app           | "out/app"       | "out/app"           | :file
  manual        | "out/manual"    | "src/../out/manual" | :file
  host          | "/etc/x"        | "../etc/x"          | :file
  tool          | "/usr/cc"       | "/usr/cc"           | :file
  own_null      | "dev/null"      | "/b/dev/null"       | :file
  shm_null      | "/dev/shm/null" | "/dev/shm/null"     | :file
  obj_entry     | "obj"           | "obj/"              | :file
  lib_entry     | "obj/lib"       | "obj/./lib"         | :file
  dev_entry     | "/dev"          | "/dev/shm/.."       | :file
  objects       | "obj/"          | "obj"               | :folder
  libraries     | "obj/lib/"      | "/b/obj/lib/"       | :folder
  devices       | "/dev/"         | "/dev"              | :folder
  null          | "/dev/null"     | "../dev/null"       | :device
  zero          | "/dev/zero"     | "/dev//./zero"      | :device
}

pub type Action = read | write | mkdir | remove

// Whatever the action, a folder is only ever listed, and none is the clock.
pub data Event { job: Job, place: Place?, action: Action }

pub fn clock_request(job: Job) -> Event { Event { job, place: none, action: :read } }

// Whether it takes in something that's kept there.
fn Event.reads(self, place: Place) -> Bool {
  match place.nature {
    :file => @place == place and @action is :read
    :folder => @place == place
    :device => false
  }
}

// Whether it changes what's kept there.
fn Event.writes(self, place: Place) -> Bool {
  touched = @place else return false
  if @action is :read or touched.nature is not :file { return false }
  touched == place or (place.nature is :folder and "{touched.path}/".starts_with(place.path))
}

// Whether it writes a folder's own path.
fn Event.makes_or_removes(self, folder: Place) -> Bool {
  @writes(folder) and @place is some(touched) and "{touched.path}/" == folder.path
}

fn Event.writes_into(self, folder: Place) -> Bool {
  folder.nature is :folder and @writes(folder) and not @makes_or_removes(folder)
}

// A step accepts a place and all that's below it, or with none, the clock.
pub data Waiver { job: Job, place: Place? }

fn Waiver.line(self) -> Text {
  if @place is some(place) { "accept {place.spelling}" } else { "accept-clock" }
}

pub fn Waiver.covers(self, job: Job, place: Place) -> Bool {
  named = @place else return false
  @job == job and "{place.path}/".starts_with("{named.path.trim_suffix("/")}/")
}

pub data World { dependencies: List<(Job, Job)>, events: List<Event> }

// A generated List is often too short for its events to meet, so tests draw a fixed number.
pub data DrawnWorld { dependencies: List<(Job, Job)>, events: [Event; 24] }

pub fn DrawnWorld.world(self) -> World {
  World { dependencies: @dependencies, events: @events[..] }
}

pub fn World.declarations(self, waivers: [Waiver] = []) -> Text {
  var declarations = "ship out; pin /usr"
  for job in reverse Job.all {
    declarations.add(declare(@dependencies, job, Job.all))
    if job is :a | :b { declarations.add("; inputs src") }
    if job is :a { declarations.add("; outputs src/x") }
    if job is :b | :c { declarations.add("; outputs src out") }
    for waiver in waivers {
      if waiver.job == job { declarations.add("; {waiver.line()}") }
    }
  }

  declarations
}

pub fn trace_text(events: [Event]) -> Text {
  lines = events.map(event => match event.place {
    none => "clock {event.job.name}"
    some(place) if place.nature is :folder => "list {event.job.name} {place.spelling}"
    some(place) => "{event.action.name} {event.job.name} {place.spelling}"
  })

  lines.join("\n")
}

pub fn World.waits_for(self, later: Job, earlier: Job) -> Bool {
  Job.all.any(
    job => needs(@dependencies, later, job) and (job == earlier or @waits_for(job, earlier))
  )
}

fn World.are_apart(self, a: Job, b: Job) -> Bool {
  a != b and not @waits_for(a, b) and not @waits_for(b, a)
}

pub fn World.reads(self, job: Job, place: Place) -> Bool {
  @events.any(event => event.job == job and event.reads(place))
}

pub fn World.writes(self, job: Job, place: Place) -> Bool {
  @events.any(event => event.job == job and event.writes(place))
}

fn World.makes(self, job: Job, place: Place) -> Bool {
  first = @events.first_where(event => event.job == job and event.place == place) else return false
  first.action is not :read
}

// Returns what a step does to a place, apart from removing it.
fn World.actions_on(self, job: Job, place: Place) -> List<Action> {
  @events
    .filter(event => event.job == job and event.place == place and event.action is not :remove)
    .map(event => event.action)
}

// Whether two steps' writes clash, which two `mkdir` lines never do.
fn World.clash(self, a: Job, b: Job, place: Place) -> Bool {
  place.nature is :file
    and @are_apart(a, b)
    and [a, b].all(job => @writes(job, place))
    and @events.any(event => {
      [a, b].has(event.job) and event.place == place and event.action is :write | :remove
    })
}

// Returns the events that come before a step first writes into a folder, if it ever does.
fn World.before_filling(self, job: Job, folder: Place) -> [Event]? {
  first = try @events.find_where(event => event.job == job and event.writes_into(folder))
  @events[..first]
}

// Returns the steps that a step races with by writing into a folder.
pub fn World.folder_rivals(self, job: Job, folder: Place) -> List<Job> {
  earlier = @before_filling(job, folder) else return []
  own_path = @events.filter(event => event.makes_or_removes(folder))
  is_excused = own_path.any(event => {
    event.action is :mkdir
      and (@waits_for(job, event.job) or (event.job == job and earlier.has(event)))
  })

  racing = own_path.filter(
    event => @are_apart(job, event.job) and (event.action is :write | :remove or not is_excused)
  )
  Job.all.filter(rival => racing.any(event => event.job == rival))
}

// The shipped files that a cause reaches, each with the fewest steps that it takes.
pub type Reach = Map<Text, Int>

fn World.is_gone(self, place: Place) -> Bool {
  events = @events.filter(event => event.place == place)
  for at, event in events {
    if event.action is not :write { continue }
    is_followed = events[at..].has(Event { ..event, action: :remove })
      or events.any(other => other.action is :remove and @waits_for(other.job, event.job))
    if not is_followed { return false }
  }

  events.any(event => event.action is :remove)
}

// Spreads variation from each of some steps, by one step in each round.
fn World.shipped_from(self, starts: [Job], itself: Place?) -> Reach {
  shipped = [Place.app, Place.manual].filter(place => {
    @events.any(event => event.place == place and event.action is not :mkdir)
      and not @is_gone(place)
  })

  var reach = Reach()
  if itself is some(place) and shipped.has(place) { reach[place.path] = 0 }
  for start in starts {
    var jobs: List<Job> = [start]
    open = Job.all.filter(job => not @waits_for(start, job))
    for round in 1..=Job.all.size {
      for place in shipped.filter(place => jobs.any(job => @writes(job, place))) {
        reach[place.path] = min(round, reach.get(place.path) else round)
      }

      jobs = open.filter(job => jobs.any(from => @hands_over(from, job)))
    }
  }

  reach
}

fn World.hands_over(self, from: Job, to: Job) -> Bool {
  not @waits_for(from, to) and Place.all.any(place => @writes(from, place) and @reads(to, place))
}

// Returns each cause's title, with the shipped files that it reaches.
pub fn World.expected_causes(self, waivers: [Waiver]) -> Map<Text, Reach> {
  var expected = Map<Text, Reach>()
  for event in @events.filter(event => event.place is none) {
    if waivers.has(Waiver { job: event.job, place: none }) { continue }
    expected["clock request in {event.job.label}"] = @shipped_from([event.job], none)
  }

  for place in Place.all {
    if not @race_lines(place).is_empty() { expected["race on {place.path}"] = @race_reach(place) }

    readers = Job.all.filter(job => {
      @reads(job, place) and not waivers.any(waiver => waiver.covers(job, place))
    })

    itself: Place? = if Job.all.any(job => @makes(job, place)) { none } else { place }
    for title in readers.filter_map(job => @input_title(job, place)) {
      jobs = readers.filter(job => @input_title(job, place) == title)
      expected["{title} {place.path}"] = @shipped_from(jobs, itself)
    }
  }

  expected
}

fn World.is_built_for(self, job: Job, place: Place) -> Bool {
  Job.all.any(other => @writes(other, place) and @waits_for(job, other))
    or Job.all.any(other => @makes(other, place) and not @waits_for(other, job))
}

fn World.adds_to_old_output(self, job: Job, place: Place) -> Bool {
  // Only b's outputs name the source no more closely than its inputs do.
  (job, place) is (:a | :c, :source) | (:b | :c, :app | :manual)
    and @actions_on(job, place).any(action => action is not :read)
    and not @is_built_for(job, place)
}

pub fn World.input_title(self, job: Job, place: Place) -> Text? {
  if place.nature is :folder { return "listing of" }
  if place is :tool or @is_built_for(job, place) { return none }
  if place is :host | :shm_null | :dev_entry { return "host file" }
  if Job.all.any(other => @actions_on(other, place) is [:write | :mkdir, ..]) {
    return "leftover file"
  }

  if Job.all.any(other => @adds_to_old_output(other, place)) { return "leftover file" }
  if place is :source and job is :a | :b { none } else { "undeclared input" }
}

fn World.race_reach(self, place: Place) -> Reach {
  var jobs = Job.all.filter(job => not @folder_rivals(job, place).is_empty()), itself: Place? = none
  readers = Job.all.filter(job => @reads(job, place))
  writers = Job.all.filter(job => @writes(job, place))
  for a in writers {
    jobs += readers.filter(job => @are_apart(a, job))
    for b in writers.filter(b => @clash(a, b, place)) {
      itself = place
      jobs += readers.filter(job => not @waits_for(a, job) and not @waits_for(b, job))
    }
  }

  @shipped_from(jobs, itself)
}

// Returns a line such as "[a] reads [b]" for each step and each writer that it races with.
pub fn World.race_lines(self, place: Place) -> Set<Text> {
  var lines = Set<Text>()
  for job in Job.all {
    for rival in Job.all.filter(rival => @writes(rival, place) and @are_apart(job, rival)) {
      verb = if place.nature is :folder { "lists" } else { "reads" }
      if @reads(job, place) { lines.add("{job.label} {verb} {rival.label}") }
      if @clash(job, rival, place) { lines.add("{job.label} writes {rival.label}") }
    }

    for rival in @folder_rivals(job, place) { lines.add("{job.label} writes into {rival.label}") }
  }

  lines
}

// Returns the writers that make a step's read lucky.
pub fn World.lucky_writers(self, job: Job, place: Place) -> List<Job> {
  first_read = @events.find_where(event => event.job == job and event.reads(place)) else return []
  earlier = @events[..first_read].filter(event => event.writes(place)).map(event => event.job)
  if place.nature is :file and earlier.has(job) { return [] }
  Job.all.filter(other => @are_apart(job, other) and earlier.has(other))
}

// Returns the rivals that make a step's write into a folder lucky.
pub fn World.lucky_makers(self, job: Job, folder: Place) -> List<Job> {
  earlier = @before_filling(job, folder) else return []
  @folder_rivals(job, folder)
    .filter(rival => earlier.any(event => event.job == rival and event.makes_or_removes(folder)))
}

// Returns the shipped files at the end of each way to go on from a trail of steps. With
// `in_one_run`, no step may have to finish before any that's earlier on the trail. Without it, only
// the trail's first step counts.
pub fn World.trail_ends(self, trail: List<Job>, in_one_run: Bool) -> Set<Text> {
  last = trail[trail.size - 1]
  written = [Place.app, Place.manual].filter(place => @writes(last, place))
  var ends = Set<Text>.of(written.map(place => copy place.path))
  started = trail.first_items(if in_one_run { trail.size } else { 1 })
  for next in Job.all.filter(job => not trail.has(job) and @hands_over(last, job)) {
    if started.any(job => @waits_for(job, next)) { continue }
    ends.add_all(@trail_ends(trail + [next], in_one_run))
  }

  ends
}

pub fn job_named(label: Str) -> Job {
  Job.all.first_where(job => job.label == label) else panic("no such step")
}

pub fn place_named(path: Str) -> Place {
  Place.all.first_where(place => place.path == path) else panic("no such file")
}
