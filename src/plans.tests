test "a build file declares steps, pins and shipped files" {
  text = """
    # A step may need one that comes later.
    root /b
    pin /usr/bin ../tools
    ship ./dist/

    step link
      needs compile
      outputs /b/dist/app
    step compile
      inputs a.c
      inputs "b c.h"
    """
  plan = parse(text.replace("\n", each("\n", "\r\n")))
  expect plan.pinned.keys() == ["/usr/bin", "/tools"]
  expect plan.shipped.keys() == ["dist"]
  expect plan.ids["link"] == 1
  expect plan.steps == [
    Step { name: "compile", needs: [], inputs: Set.of(["a.c", "b c.h"]), outputs: Set() },
    Step { name: "link", needs: [0], inputs: Set(), outputs: Set.of(["dist/app"]) },
  ]
}

test "a line adds to the earlier ones of its kind" {
  steps = "root /b\nship app\nstep a\nstep b\nstep c\nstep last"
  keyword = each("ship", "pin", "needs", "inputs", "outputs", "accept")
  lines = each("{keyword} a b c", "{keyword} a\n{keyword} b c")
  plan = parse("{steps}\n{lines}")
  last = plan.steps[plan.ids["last"]]
  names = match keyword {
    "ship" => plan.shipped.keys().filter(name => name != "app")
    "pin" => plan.pinned.keys()
    "needs" => last.needs.map(id => copy plan.steps[id].name)
    "inputs" => last.inputs.keys()
    "accept" => last.accepted.paths.keys()
    else => last.outputs.keys()
  }

  expect names == ["a", "b", "c"]
}

test "the root comes first, and only once" {
  expect parse("# nothing\n") fails BadInput { line: none, message: "the file is empty" }
  expect parse(each("step a", "root b", "root /a /b")) fails BadInput { line: 1, .. }
  expect parse("root /a\nroot /b") fails BadInput { line: 2, .. }
}

fn refusal(lines: Str) -> Text {
  _ = parse("root /b\n{lines}") catch e { return "{e.line else 0}: {e.message}" }
  "accepted"
}

test "a mistake is refused, with its line" {
  expect refusal("step a\nneed b")
    == "3: expected pin, ship, step, needs, inputs, outputs, accept or accept-clock"
  expect refusal("step a b") == "2: expected `step NAME`"
  expect refusal("step a\n\nstep a") == "4: step a is declared twice"
  expect refusal("inputs x") == "2: `inputs` has to come after a `step` line"
  expect refusal("accept-clock") == "2: `accept-clock` has to come after a `step` line"
  expect refusal("step a\naccept-clock a") == "3: expected nothing after `accept-clock`"
  expect refusal("ship x\nstep a\nneeds b") == "4: step b isn't declared"
}

test "a build has steps and ships something" {
  expect refusal("ship x") == "0: no step is declared"
  expect refusal("ship\nstep a") == "0: nothing is shipped: add `ship PATH`"
}

test "a cycle is refused, since it would make its steps look ordered" {
  expect refusal("ship x\nstep a\nneeds a") == "0: the dependencies form a cycle: a needs a"
  expect refusal("ship x\nstep a\nneeds b\nstep b\nneeds c\nstep c\nneeds a")
    == "0: the dependencies form a cycle: a needs b needs c needs a"
}
