import ./dependencies { declare, ready }
import ./helpers { checked }

const apart = "ship app; step a; inputs f; step b; inputs f"

test "a read that happened to follow the write is lucky" {
  text = checked(apart, "write a f; read b /b/f").text
  expect text.contains("race on f")
  expect text.contains("[b] reads it, unordered with writes by [a]")
  expect text.contains("lucky order: [b] came after [a], but nothing makes it wait")
}

test "only the unordered writers that came first make a read lucky" {
  steps = "ship app; step a; step b; step c; step d; needs a"
  text = checked(steps, "write a f; write b f; read d f; write c f{each("", "; write d f")}").text
  expect text.contains("[d] reads it, unordered with writes by [b], [c]\n")
  expect text.contains("lucky order: [d] came after [b], but nothing makes it wait")
}

test "a listing is lucky even if the step wrote below the folder itself" {
  text = checked(apart, "write a obj/a.o; write b obj/b.o; list b obj").text
  expect text.contains("lucky order: [b] came after [a], but nothing makes it wait")
}

test "a read that came first is still a race" {
  outcome = checked(apart, "read b f; write a f")
  expect outcome.text.contains("[b] reads it, unordered with writes by [a]")
  expect not outcome.text.contains("lucky") and not outcome.passes
}

test "two writes race, even on a pinned file" {
  text = checked("{apart}; pin f", "write a f; write b f; read b f").text
  expect text.contains("[a] writes it, unordered with writes by [b]")
  expect text.contains("[b] writes it, unordered with writes by [a]")
  expect not text.contains("lucky")
}

test "two reads, one step alone and ordered steps don't race" {
  expect not checked(apart, "read a f; read b f; write a g; read a g").text.contains("race on")
  chain = "ship app; step a; step b; needs a; step c; needs b"
  expect not checked(chain, "read c f; write c f; write a f").text.contains("race on")
}

test "a listing races with a write below the folder, but two such writes don't" {
  text = checked(apart, "write a {each("obj/a.o", "obj/x/a.o")}; list b obj").text
  expect text.contains("race on obj/")
  expect text.contains("[b] lists it, unordered with writes below it by [a]")

  events = "write a obj/a.o; write b obj/b.o; list c obj"
  expect not checked("{apart}; step c; needs a b", events).text.contains("race on")
}

test "a listing races with a write that makes, replaces or removes the folder itself" {
  outcome = checked(apart, "write a app; write a {each("obj", "/b/obj/")}; list b obj")
  expect outcome.text.contains("race on obj/") and not outcome.passes
  expect outcome.text.contains("[b] lists it, unordered with writes to or below it by [a]")
  expect outcome.text.contains("lucky order: [b] came after [a], but nothing makes it wait")
}

test "a long list of rivals is shortened, but every racing step has its line" {
  names = ["a", "b", "c", "d", "e", "f", "g", "h"]
  steps = "ship app; " + names.map(name => "step {name}").join("; ")
  events = names.map(name => "write {name} log").join("; ")
  line = "[h] writes it, unordered with writes by [a], [b], [c], [d], [e]"
  expect checked(steps, events).text.contains("{line} and 2 more")
  expect checked(steps, events, shows_all: true).text.contains("{line}, [f], [g]")
}

test "every racing reader has its line too" {
  names = ["b", "c", "d", "e", "f", "g"]
  steps = "ship app; step a; " + names.map(name => "step {name}").join("; ")
  text = checked(steps, names.map(name => "read {name} x; ").join("") + "write a x").text
  expect names.all(name => text.contains("[{name}] reads it, unordered with writes by [a]"))
}

test "a step that writes into a folder races with an unordered step that makes it" {
  steps = "ship app; step dirs; outputs obj; step cc; outputs obj/x.o app"
  outcome = checked(steps, "write dirs obj; write cc obj/x.o; write cc app")
  expect not outcome.passes
  expect outcome.text == """
    Found 1 possible cause of variation. 1 can reach a shipped file.

    1. race on obj/: reaches 1 of 1 shipped file
       [cc] writes into it, unordered with its making or removal by [dirs]
       lucky order: [cc] came after [dirs], but nothing makes it wait
       chain: obj/ -> [cc] -> app
    """
}

test "only a write below a folder relies on it, with `below` as for listings" {
  event = each("read b obj/x.o", "write b objects/x.o", "write b /obj/x.o")
  expect not checked(apart, "write a obj; {event}").text.contains("race on")
  expect not checked(apart, "write a /; write b x").text.contains("race on")
  expect not checked(apart, "write a /dev; write b /dev/null").text.contains("race on")
  expect checked(apart, "write a .; write b x").text.contains("race on ./:")
  expect checked(apart, "write a /; write b /tmp/x").text.contains("race on /:")
}

test "a step is sure of a folder that it makes first, or that a step it waits for makes" {
  steps = "ship app; step dirs; step gen; needs dirs; step cc; needs gen; step other"
  events = "mkdir other obj; mkdir {each("dirs", "gen", "cc")} obj; write cc obj/x/a.o"
  expect not checked(steps, events).text.contains("race on")
}

test "nothing else excuses it" {
  steps = "ship app; step dirs; step cc; needs dirs; step later; needs cc; step other"
  before = each("clock cc", "write dirs obj", "write cc obj", "mkdir later obj", "mkdir cc obj/x")
  text = checked(steps, "{before}; write cc obj/x/a.o; mkdir cc obj; mkdir other obj").text
  expect text.contains("[cc] writes into it, unordered with its making or removal by [other]")
}

test "a step that both makes and writes a folder's path is named once, and is lucky by either" {
  own = each("", "mkdir b obj; ")
  text = checked(apart, "{own}mkdir a obj; write b obj/x.o; write a obj").text
  expect text.contains("[b] writes into it, unordered with its making or removal by [a]\n")
  expect text.contains("lucky order: [b] came after [a], but nothing makes it wait")
}

test "a mkdir races with a write of its path, but not with another mkdir" {
  text = checked("{apart}; step c", "mkdir a x; mkdir b x; write c x").text
  expect text.contains("[a] writes it, unordered with writes by [c]\n")
  expect text.contains("[c] writes it, unordered with writes by [a], [b]\n")
}

// The rest runs generated builds in every order that their dependencies allow, on a pretend disk.
// It knows nothing of races or excuses, only that a step fails if a folder that it needs is
// missing.
type Job = a | b | c | d

table Folder | path: Str {
  outer      | "obj"
  inner      | "obj/lib"
  other      | "gen"
}

// A step makes a folder, or else writes a file of its own there.
data Deed { job: Job, folder: Folder, is_mkdir: Bool }

data World { dependencies: [(Job, Job); 3], deeds: [Deed; 8] }

fn World.orders_after(self, done: List<Job>) -> List<List<Job>> {
  left = Job.all.filter(job => not done.has(job))
  if left.is_empty() { return [done] }
  ready(@dependencies, left).flat_map(job => @orders_after(done + [job]))
}

fn World.deeds_in(self, order: [Job]) -> List<Deed> {
  order.flat_map(job => @deeds.filter(deed => deed.job == job))
}

// A folder that no step makes was there before the build.
fn World.works_in(self, order: [Job]) -> Bool {
  var missing = @deeds.filter(deed => deed.is_mkdir).map(deed => deed.folder)
  for deed in @deeds_in(order) {
    if deed.folder is :inner and missing.has(:outer) { return false }
    if deed.is_mkdir { missing.retain(folder => folder != deed.folder) }
    if missing.has(deed.folder) { return false }
  }

  true
}

fn World.passes_as_run_in(self, order: [Job]) -> Bool {
  var declarations = "ship app; step start", events = "write start app"
  for job in Job.all { declarations.add(declare(@dependencies, job, Job.all)) }

  for deed in @deeds_in(order) {
    events.add(
      if deed.is_mkdir {
        "; mkdir {deed.job} {deed.folder.path}"
      } else {
        "; write {deed.job} {deed.folder.path}/{deed.job}.o"
      }
    )
  }

  checked(declarations, events).passes
}

test "a build that worked once passes exactly when no order leaves it without a folder" (
  world: World,
) {
  orders = world.orders_after([])
  working = orders.filter(order => world.works_in(order))
  for order in working { expect world.passes_as_run_in(order) == (working == orders) }
}
