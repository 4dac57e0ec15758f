// Follows each process's working folder through one log, to give its paths their names.
import ../file_names { Root }
import ./calls { Action, Effect }

pub type UnknownFolder {}

pub type WorkingFolders {
  root: read Root,
  names: List<Text>,
  positions: Map<Int, Size>,  // Each process's place in `names`, which CLONE_FS shares.
}

pub fn WorkingFolders.new(root: Root, first_pid: Int) -> WorkingFolders {
  WorkingFolders { root, names: ["."], positions: Map.of_pairs([(first_pid, 0)]) }
}

// Returns what an effect says about files, if anything, with its paths named as in reports.
pub fn WorkingFolders.follow(edit self, pid: Int, effect: Effect) -> Action? {
  match effect {
    :act(action) => return @named(pid, action)
    :enter(path) => {
      name = @name_of(pid, path)
      if @positions.get(pid) is some(at) { @names[at] = name } else { @give(pid, name) }
      return :touch(:use_as_folder, name)
    }
    :start(child) => @inherit(child.pid, pid, child.shares_folder)
    :unshare_folder => @inherit(pid, pid, is_shared: false)
    :replace_by(thread) => {
      @inherit(pid, thread, is_shared: true)
      @positions.swap_remove(thread)
    }
    :end => @positions.swap_remove(pid)
  }

  none
}

fn WorkingFolders.inherit(edit self, heir: Int, from: Int, is_shared: Bool) {
  at = @positions.get(from) else return
  if is_shared { @positions[heir] = at } else { @give(heir, @names[at]) }
}

fn WorkingFolders.give(edit self, pid: Int, take name: Text) {
  @positions[pid] = @names.size
  @names.push(name)
}

fn WorkingFolders.named(self, pid: Int, action: Action) -> Action {
  match action {
    :touch(kind, path) => :touch(kind, @name_of(pid, path))
    :clock => :clock
    :rename(from, to) => :rename(@name_of(pid, from), @name_of(pid, to))
    :exchange(first, second) => :exchange(@name_of(pid, first), @name_of(pid, second))
  }
}

fn WorkingFolders.name_of(self, pid: Int, path: Str) -> Text {
  if path.starts_with("/") { return @root.name_of(path) }
  at = @positions.get(pid) else fail UnknownFolder {}
  @root.name_of("{@names[at]}/{path}")
}
