// Puts the findings into words.
import ./builds { Build }
import ./causes { Cause }
import ./chains { Chain }
import ./flow { Flow }
import ./mismatches { Mismatch }
import ./plans { StepId }
import ./races { Race }
import ./ranking { Finding, can_ship, reach_of }
import ./syntax { quote }
import ./traces { Resource, ResourceId }

// How many items of a list are shown, unless all are asked for.
const short_list = 5

pub data Report { build: Build, shows_all: Bool }

// Returns whether the build passes the check.
pub fn Report.write<E>(self, print: fn(Str) fails E) -> Bool {
  // A build that has a race never passes.
  claim if succeeds and result { causes.has_no_race(@build) }

  // Nor does one with a cause that reaches a shipped file, or a gap in its trace. Any other does.
  claim if succeeds
      and causes.find(@build) returns found
      and mismatches.find(@build) returns listed {
    result
      == not ((any cause in found.reported { cause is :race(_, _) or can_ship(@build, cause) })
        or listed.any(mismatch => mismatch.is_gap(@build.plan)))
  }

  variation = Flow.of(@build)
  gathered = causes.find(@build)
  findings = ranking.rank(@build, variation, gathered.reported)
  mismatched = mismatches.find(@build)
  has_gaps = mismatched.any(mismatch => mismatch.is_gap(@build.plan))
  accepted = gathered.accepted_count

  print(summary(findings))
  if accepted > 0 { print("Left out {accepted.with_noun("accepted cause")}.") }
  if has_gaps {
    print("The trace doesn't cover all that's declared, so causes may be missing.")
  }

  @write_findings(variation, findings, print)
  if not mismatched.is_empty() { print("\nThe declarations and the trace disagree:") }
  for mismatch in mismatched { print("- {@mismatch_text(mismatch)}") }

  not has_gaps and not findings.any(finding => finding.fails_check())
}

fn Report.write_findings<E>(self, variation: Flow, findings: [Finding], print: fn(Str) fails E) {
  proved require variation.describes(@build)
  proved require every finding in findings { finding.cause.enters_at(@build, finding.origin) }

  // The findings that are put into words have every cause in this build, and no others.
  spec reported = findings.map(finding => finding.cause)
  proved require causes.flags_every_race(@build, reported)
  proved require causes.flags_every_clock_request(@build, reported)
  proved require causes.flags_every_input(@build, reported)
  proved require every finding in findings { finding.cause.is_real(@build) }

  // They're ranked by their reach, so what can't reach a shipped file is never above what can.
  proved require every finding in findings { finding.reach == reach_of(@build, finding.cause) }
  proved require every above in 0..findings.size, below in above..findings.size {
    findings[above].reach >= findings[below].reach
      and if can_ship(@build, findings[below].cause) { can_ship(@build, findings[above].cause) }
  }

  finder = chains.Finder.new(@build, variation)
  for index, finding in findings {
    reach = reach_text(finding.reach, variation.shipped.size)
    print("\n{index + 1}. {@title(finding.cause)}: {reach}")
    for line in @details(finding.cause) + @chain_lines(finder, finding) { print("   {line}") }
  }
}

fn summary(findings: [Finding]) -> Text {
  found = "Found {findings.size.with_noun("possible cause")} of variation."
  if findings.is_empty() { return found }
  "{found} {findings.count(finding => finding.reach > 0).with_commas()} can reach a shipped file."
}

fn reach_text(reach: Size, shipped: Size) -> Text {
  if reach == 0 { return "reaches no shipped file" }
  "reaches {reach.with_commas()} of {shipped.with_noun("shipped file")}"
}

fn Report.title(self, cause: Cause) -> Text {
  match cause {
    :race(id, _) => "race on {@resource_name(id)}"
    :clock(step) => "clock request in {@step_name(step)}"
    :input(id, input) => "{input.kind.title} {@resource_name(id)}"
  }
}

fn Report.details(self, cause: Cause) -> List<Text> {
  match cause {
    :race(id, race) => @race_details(@build.trace.resources[id], race)
    :clock(_) => []
    :input(_, input) => {
      used = if input.kind is :listing { "listed" } else { "read" }
      ["{used} by {@step_names(input.readers)}: {input.kind.explanation}"]
    }
  }
}

fn Report.race_details(self, resource: Resource, race: Race) -> List<Text> {
  (reads, writes) = match resource.kind {
    :file => ("reads it", "writes")
    :folder
      if resource.writers.by_write_or_remove().is_empty()
        and resource.writers.by_mkdir().is_empty() => ("lists it", "writes below it")
    :folder => ("lists it", "writes to or below it")
  }

  var lines = List<Text>()
  for reader in race.readers {
    name = @step_name(reader)
    rivals = races.rivals(resource.writers.by_any, @build.order, reader)
    lines.push("{name} {reads}, unordered with {writes} by {@step_names(rivals)}")
    lucky = races.lucky_writers(resource, @build.order, reader)
    if not lucky.is_empty() { lines.push(@lucky_line(reader, lucky)) }
  }

  for writer in race.writers {
    rivals = races.rivals(races.clashing_writers(resource, writer), @build.order, writer)
    lines.push("{@step_name(writer)} writes it, unordered with writes by {@step_names(rivals)}")
  }

  for filler in race.fillers {
    rivals = races.folder_rivals(resource, @build.order, filler)
    (name, others) = (@step_name(filler), @step_names(rivals))
    lines.push("{name} writes into it, unordered with its making or removal by {others}")
    lucky = rivals.filter(rival => races.came_before_filling(resource, rival, filler))
    if not lucky.is_empty() { lines.push(@lucky_line(filler, lucky)) }
  }

  lines
}

fn Report.lucky_line(self, step: StepId, earlier: [StepId]) -> Text {
  "lucky order: {@step_name(step)} came after {@step_names(earlier)}, but nothing makes it wait"
}

fn Report.chain_lines(self, finder: chains.Finder, finding: Finding) -> List<Text> {
  wanted = @shown_of(finding.reach)
  found = finder.chains_from(finding.origin, wanted)
  if found.size != wanted { panic("each shipped file that a cause reaches has a chain") }

  var lines = found.map(chain => "chain: {@chain_text(finding.cause, chain)}")
  hidden = finding.reach - found.size
  if hidden > 0 {
    lines.push("and {hidden.with_noun("more chain")}, which --all shows")
  }

  lines
}

fn Report.chain_text(self, cause: Cause, chain: Chain) -> Text {
  var text: Text = match cause {
    :clock(_) => "clock"
    :race(id, _) | :input(id, _) => @resource_name(id)
  }

  if chain.is_empty() { return "{text} is itself shipped" }
  for link in chain {
    text.add(" -> {@step_name(link.step)} -> {@resource_name(link.written)}")
  }

  text
}

fn Report.mismatch_text(self, mismatch: Mismatch) -> Text {
  match mismatch {
    :unwritten_shipment(name) =>
      "{quote(name)} is shipped, but no step wrote it and no pin names it"
    :removed_shipment(name) => "{quote(name)} is shipped, but the build removes it"
    :silent_step(step) => "{@step_name(step)} has no events in the trace"
    :unwritten_outputs(step, names) =>
      "{@step_name(step)} never wrote its declared outputs: {@listed(names, name => quote(name))}"
    :undeclared_outputs(step, names) =>
      "{@step_name(step)} wrote undeclared outputs: {@listed(names, name => quote(name))}"
  }
}

fn Report.resource_name(self, id: ResourceId) -> Text {
  resource = @build.trace.resources[id]
  match resource.kind {
    :file => quote(resource.name)
    :folder => quote("{resource.name.trim_suffix("/")}/")
  }
}

fn Report.step_name(self, id: StepId) -> Text { "[{quote(@build.plan.steps[id].name)}]" }

fn Report.step_names(self, ids: [StepId]) -> Text { @listed(ids, id => @step_name(id)) }

fn Report.listed<T>(self, items: [T], name: fn(T) -> Text) -> Text {
  shown = @shown_of(items.size)
  names = items[..shown].map(item => name(item)).join(", ")
  if shown == items.size { names } else { "{names} and {(items.size - shown).with_commas()} more" }
}

fn Report.shown_of(self, count: Size) -> Size {
  if @shows_all { count } else { min(count, short_list) }
}
