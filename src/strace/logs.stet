// Reads one step's log. It joins split calls, and refuses a log unless it shows a whole, good run.
import ../file_names { Root }
import ../syntax { BadInput }
import ./calls { Action, Child, Effect }
import ./lines { Call, Fault, Line, Time }
import ./working_folders { WorkingFolders }

// Its paths are named as in reports. Times never go back within a log.
pub data Entry { time: Time, action: Action }

pub type Log = List<Entry>

data Record { line_number: Int, pid: Int, time: Time, effect: Effect }

pub type Reader {
  // A child's lines may precede its parent's result, so a gap is kept for its start.
  records: List<Record?> = [],
  gaps: Map<Int, Size> = Map(),
  unfinished: Map<Int, List<u8>> = Map(),
  running: Set<Int> = Set(),
  // Those with no line yet. strace never mentions one whose process exits before it has run.
  new_threads: Set<Int> = Set(),
  first_pid: Int? = none,
  has_succeeded: Bool = false,
  has_shown_path: Bool = false,
  time: Time = (0, 0),
  line_number: Int = 0,
}

pub fn Reader.new() -> Reader { Reader {} }

pub fn Reader.add_line(edit self, bytes: [u8]) {
  @line_number += 1
  @add(Line.parse(bytes)) catch Fault(fault) { fail @error(fault.message) }
}

fn Reader.error(self, message: Str) -> BadInput { BadInput { line: @line_number, message } }

fn Reader.add(edit self, line: Line) {
  pid = line.pid
  if line.time > @time { @time = line.time }
  @notice(pid)
  if line.body is :call(_) | :unfinished(_) and @unfinished.has(pid) {
    fail @error("the process's last call was never resumed")
  }

  match line.body {
    :call(text) => @add_call(pid, text)
    :unfinished(start) => {
      @unfinished[pid] = start
      @note_paths(start)
    }
    :resumed(name, rest) => @resume(pid, name, rest)
    :signal => {}
    :exit(is_success) => @end(pid, is_success)
    :superseded(thread) => {
      @unfinished.swap_remove(pid)
      if @unfinished.swap_remove(thread) is some(execve) { @unfinished[pid] = execve }
      @running.swap_remove(thread)
      @records.push(@record(pid, :replace_by(thread)))
    }
  }
}

fn Reader.notice(edit self, pid: Int) {
  if not @running.add(pid) or @new_threads.swap_remove(pid) { return }
  if @first_pid is none {
    @first_pid = pid
  } else {
    @gaps[pid] = @records.size
    @records.push(none)
  }
}

fn Reader.record(self, pid: Int, take effect: Effect) -> Record {
  Record { line_number: @line_number, pid, time: @time, effect }
}

fn Reader.resume(edit self, pid: Int, name: [u8], rest: [u8]) {
  if @unfinished.swap_remove(pid) is some(start) and start.cut('(').0 == name {
    return @add_call(pid, concat([start, rest]))
  }

  fail @error("the line resumes a call that wasn't begun")
}

fn Reader.add_call(edit self, pid: Int, text: [u8]) {
  for effect in calls.effects_of(Call.parse(text), @has_shown_path) {
    if effect is :start(child) { @start(pid, child) } else { @records.push(@record(pid, effect)) }
  }

  @note_paths(text)
}

fn Reader.note_paths(edit self, text: [u8]) {
  if not @has_shown_path { @has_shown_path = lines.shows_path(text) }
}

fn Reader.start(edit self, parent: Int, child: Child) {
  record = @record(parent, :start(child))
  if @gaps.swap_remove(child.pid) is some(gap) {
    @records[gap] = record
    return
  }

  @records.push(record)
  if child.is_thread { @new_threads.add(child.pid) } else { @running.add(child.pid) }
}

fn Reader.end(edit self, pid: Int, is_success: Bool) {
  if @first_pid == pid and not @has_succeeded {
    if not is_success { fail @error("the first process didn't exit with 0") }
    @has_succeeded = true
  }

  @unfinished.swap_remove(pid)
  @running.swap_remove(pid)
  @records.push(@record(pid, :end))
}

pub fn Reader.finish(take self, root: Root) -> Log {
  first_pid = @first_pid else fail BadInput { message: "the log is empty" }
  if not @has_succeeded {
    fail BadInput {
      message: "the log is cut short: it doesn't show its first process exiting with 0",
    }
  }

  // strace goes on until all have ended, and one in the background may outlast the first.
  if @running.keys().min() is some(pid) {
    fail BadInput { message: "the log is cut short: it doesn't show process {pid} ending" }
  }

  var log = Log(), folders = WorkingFolders.new(root, first_pid)
  for filled in take @records {
    record = filled else continue
    action = folders.follow(record.pid, record.effect) catch _ {
      fail BadInput {
        line: record.line_number,
        message: "the log doesn't show this process starting, so its working folder is unknown",
      }
    }

    if action is some(named) { log.push(Entry { time: record.time, action: named }) }
  }

  log
}
