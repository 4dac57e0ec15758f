// Gives each file one name, so that a race can't hide behind two spellings of a path. That name is
// relative for a file in the build folder, "." for that folder, and absolute for any other file.
// Names are only text: they belong to the machine that was traced, and are never opened.

// The folder that the build ran in.
pub type Root { path: Text, parts: List<Text> }

// Returns none unless the path is absolute.
pub fn Root.of(path: Str) -> Root? {
  if not path.starts_with("/") { return none }
  parts = walk([], path)
  Root { path: "/" + parts.join("/"), parts: parts.map(part => copy part) }
}

// Returns the one name of the file at a path, which is absolute or starts at the root.
pub fn Root.name_of(self, path: Str) -> Text {
  own = @parts.map(part => part[..])
  parts = if path.starts_with("/") { walk([], path) } else { walk(own, path) }
  if parts.first_items(own.size) != own { return "/" + parts.join("/") }
  if parts.size == @parts.size { "." } else { parts[@parts.size..].join("/") }
}

// Returns the absolute path of the file that has a name.
pub fn Root.path_of(self, name: Str) -> Text {
  if is_outside_root(name) { return name }
  if name == "." { @path } else { "{@path.trim_suffix("/")}/{name}" }
}

// Whether a file in the root can be below a folder that's directly in /.
pub fn Root.overlaps(self, top_folder: Str) -> Bool {
  first = @parts.first() else return true
  first == top_folder
}

fn walk(take parts: List<Str>, path: Str) -> List<Str> {
  for part in path.split('/') {
    match part {
      "" | "." => {}
      ".." => _ = parts.pop()  // As on Unix, the parent of / is / itself.
      else => parts.push(part)
    }
  }

  parts
}

pub fn is_outside_root(name: Str) -> Bool { name.starts_with("/") }

// Returns the folders that hold a name, innermost first. They end at "." for a name in the build
// folder, so that pinning /usr doesn't also pin a build that runs in /usr/src.
pub fn folders_above(name: Str) -> List<Str> {
  if name == "." or name == "/" { return [] }

  var folders = List<Str>(), rest = name
  while rest.cut_last('/') is (folder, some(_)) and not folder.is_empty() {
    folders.push(folder)
    rest = folder
  }

  folders.push(if is_outside_root(name) { "/" } else { "." })
  folders
}

// A declared name stands for that file, or for that folder and all that's below it.
pub fn covers(declared: Set<Text>, name: Str) -> Bool {
  declared.has(name) or folders_above(name).any(folder => declared.has(folder))
}

// Whether one of `declared` covers a name, and is deeper than each of `others` that does.
pub fn covers_more_closely(declared: Set<Text>, others: Set<Text>, name: Str) -> Bool {
  if others.has(name) { return false }
  if declared.has(name) { return true }
  for folder in folders_above(name) {
    if others.has(folder) { return false }
    if declared.has(folder) { return true }
  }

  false
}
