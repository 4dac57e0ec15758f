// Spells a rename out as events. A folder takes along what the logs have left in it.
import ../file_names
import ./calls { Touch }

pub data Change { kind: Touch, name: Text }

// What the logs have made so far, and not removed.
pub type Tree {
  made_folders: Set<Text> = Set(),
  // This covers other folders too, since a split mkdir may resume after a write into its folder.
  entries: Map<Text, Set<Text>> = Map(),
}

pub fn Tree.new() -> Tree { Tree {} }

pub fn Tree.note(edit self, kind: Touch, name: Str) {
  if kind is not :write | :mkdir | :remove | :remove_folder { return }
  folders = file_names.folders_above(name)
  edit siblings = @entries.get_or_insert(folders.first() else return, Set())
  if kind is :write | :mkdir { siblings.add(name) } else { siblings.swap_remove(name) }
  if kind is :mkdir { @made_folders.add(name) } else { @forget_folder(name) }
}

fn Tree.forget_folder(edit self, name: Str) {
  @made_folders.swap_remove(name)
  inside = @entries.swap_remove(name) else return
  for entry in inside { @forget_folder(entry) }
}

pub fn Tree.rename(self, from: Str, to: Str) -> List<Change> {
  // The file stays, so a `remove` would wrongly make it gone.
  if from == to { return [] }

  var changes = List<Change>()
  @add_rename(from, to, edit changes)
  changes
}

fn Tree.add_rename(self, from: Str, to: Str, edit changes: List<Change>) {
  if @made_folders.has(from) {
    changes.push(Change { kind: :mkdir, name: to })
    for entry in @entries_of(from) { @add_rename(entry, to + entry[from.size..], edit changes) }
  } else {
    changes.push(Change { kind: :read, name: from })
    changes.push(Change { kind: :write, name: to })
  }

  changes.push(Change { kind: :remove, name: from })
}

fn Tree.entries_of(self, folder: Str) -> List<Text> {
  if @entries.get(folder) is some(inside) { inside.keys().sorted() } else { [] }
}

// Two renames at once. All is read before any of it changes, and what's replaced isn't removed.
pub fn Tree.exchange(self, first: Str, second: Str) -> List<Change> {
  both = @rename(first, second) + @rename(second, first)
  arrivals = both.filter(change => change.kind is :write | :mkdir)
  replaced = Set.of(arrivals.map(change => change.name[..]))
  both.filter(change => change.kind is :read)
    + both.filter(change => change.kind is :remove and not replaced.has(change.name))
    + arrivals
}
