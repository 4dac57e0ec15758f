import ./builds { Build }
import ./plans
import ./report { Report }
import ./traces

// In both texts, "; " may stand for a line break.
pub fn build_of(declarations: Str, events: Str, root: Str = "/b") -> Build {
  plan = plans.parse("root {root}\n{declarations}".replace("; ", "\n"))
  var reader = traces.Reader.new()
  for line in events.replace("; ", "\n").lines() { reader.add_line(plan, line) }
  Build.of(plan, reader.finish())
}

pub data Outcome { passes: Bool, text: Text }

pub fn checked(
  declarations: Str,
  events: Str,
  shows_all: Bool = false,
  root: Str = "/b",
) -> Outcome {
  var lines = List<Text>()
  build = build_of(declarations, events, root)
  passes = Report { build, shows_all }.write(line => lines.push(line))
  Outcome { passes, text: lines.join("\n") }
}
