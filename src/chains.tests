import ./helpers { checked }

fn chains_in(declarations: Str, events: Str, shows_all: Bool = false) -> List<Text> {
  text = checked(declarations, events, shows_all).text
  text.lines().filter_map(line => line.strip_prefix("   chain: ")).map(chain => copy chain)
}

test "each shipped file gets its shortest chain, nearest first" {
  steps = "ship out; step a; step b; needs a; step c; needs b"
  events = "clock a; write a x; write a z; read b x; write b y; read c y; read c z; write c out/1; write a out/2"
  expect chains_in(steps, events) == ["clock -> [a] -> out/2", "clock -> [a] -> z -> [c] -> out/1"]
}

test "a short branch wins over a long one, whichever is declared first" {
  branches = each("step near; needs a; step far; needs a", "step far; needs a; step near; needs a")
  steps = "ship out; step a; {branches}; step farther; needs far"
  events = """
    clock a; write a x
    read near x; write near out/both
    read far x; write far y
    read farther y; write farther out/away; write farther out/both; write farther out/last
    """
  expect chains_in(steps, events) == [
    "clock -> [a] -> x -> [near] -> out/both",
    "clock -> [a] -> x -> [far] -> y -> [farther] -> out/away",
    "clock -> [a] -> x -> [far] -> y -> [farther] -> out/last",
    "out/both is itself shipped",  // The two branches also race.
  ]
}

test "a chain takes no short cut against the declared order" {
  steps = "ship app; pin x; step a; step b; needs a; step c; needs b; step late; needs c"
  events =
    "read a /h; read late /h; write late x; write a y; read b y; write b x; read c x; write c app"
  expect chains_in(steps, events) == ["/h -> [a] -> y -> [b] -> x -> [c] -> app"]
}

test "a chain may start at a listing, and pass through one" {
  events = "list a src; write a obj/a.o; list b obj; write b app"
  expect chains_in("ship app; step a; step b; needs a", events)
    == ["obj/ -> [b] -> app", "src/ -> [a] -> obj/ -> [b] -> app"]
}

test "a chain goes through a file rather than its folder, if it can" {
  events = "clock a; write a obj/a.o; list b obj; read b obj/a.o; write b app"
  expect chains_in("ship app; step a; step b; needs a", events)[0]
    == "clock -> [a] -> obj/a.o -> [b] -> app"
}

test "a race on a shipped file needs no steps to reach it" {
  expect chains_in("ship app; step a; step b", "write a app; write b app")
    == ["app is itself shipped"]
}

test "five chains are shown, unless all are asked for" {
  var events = "clock a"
  for n in 0..7 { events.add("; write a out/{n}") }
  expect chains_in("ship out; step a", events).size == 5
  expect checked("ship out; step a", events).text.contains("and 2 more chains")
  expect chains_in("ship out; step a", events, shows_all: true).size == 7
}

test "a file that's counted has a chain, even by a step whose own causes can't get there" {
  steps = "ship app; step link; step check; needs link; step stamp; step lint"
  events = """
    clock stamp; write stamp x
    read check x; write check y
    read lint y; write lint z
    read link z; write link app
    """
  text = checked(steps, events).text
  expect text.count("reaches 1 of 1") == chains_in(steps, events).size
}

test "a shorter chain that goes back in time gives way, and the nearest five are still shown" {
  steps = "ship out; step link; step check; needs link; step lint; step stamp"
  var events = """
    read check /h; write check y; read lint y; write lint z; read link z; write link out/app
    read stamp /h; write stamp x; read check x; write stamp out/s; write check out/c
    """
  for n in 0..4 { events.add("; write lint out/{n}") }
  all = chains_in(steps, events, shows_all: true).filter(chain => chain.starts_with("/h"))
  expect all[..2] == ["/h -> [check] -> out/c", "/h -> [stamp] -> out/s"]
  expect all[6..] == ["/h -> [stamp] -> x -> [check] -> y -> [lint] -> z -> [link] -> out/app"]
  expect chains_in(steps, events).filter(chain => chain.starts_with("/h")) == all[..5]
}
