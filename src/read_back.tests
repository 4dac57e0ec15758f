// Reads the causes back from a printed report.

// One numbered cause.
pub data Entry { title: Text, reach_text: Text, lines: List<Text> }

pub fn entries_of(text: Str) -> List<Entry> {
  text.split_text("\n\n").filter_map(block => {
    (heading, some(rest)) = block.cut_text(": reaches ") else return none
    lines = rest.lines().map(line => copy line.trim())
    Entry { title: try heading.cut(' ').1, reach_text: lines[0], lines: lines[1..] }
  })
}

pub fn Entry.chains(self) -> List<List<Text>> {
  @lines.filter_map(line => {
    chain = try line.strip_prefix("chain: ")
    chain.trim_suffix(" is itself shipped").split_text(" -> ").map(item => copy item)
  })
}

// Returns the shipped file at the end of each chain, with the number of steps on the way.
pub fn Entry.reach(self) -> Map<Text, Int> {
  Map.of(@chains(), chain => (chain[chain.size - 1], chain.size / 2))
}
