// Finds steps that touch the same thing with nothing to say which goes first.
import ./ordering { Order }
import ./plans { StepId }
import ./traces { Resource }
import ./writers { StepLines }

pub data Race {
  readers: List<StepId>,  // Those that are unordered with a writer.
  writers: List<StepId>,  // Those that are unordered with another writer.
  fillers: List<StepId>,  // Those that write into a folder, unordered with its making or removal.
}

pub fn find(resource: Resource, order: Order) -> Race? {
  // Unordered steps that touch one file are flagged if either writes it.
  claim every writer, _ in resource.writers.by_any {
    every reader, _ in resource.readers {
      if order.may_overlap(reader, writer) { result is some(race) and race.readers.has(reader) }
    }
  }

  claim every writer, _ in resource.writers.by_any {
    if resource.kind is :file and races_to_write(resource, order, writer) {
      result is some(race) and race.writers.has(writer)
    }
  }

  // So is a step that writes into a folder, unordered with its making or removal.
  claim every filler, _ in resource.writers.by_any_below() {
    if races_to_fill(resource, order, filler) { result is some(race) and race.fillers.has(filler) }
  }

  // A step that writes into a folder that only unordered steps make is never excused.
  spec makers = resource.writers.by_mkdir()
  claim every filler, _ in resource.writers.by_any_below() {
    if not makers.is_empty() and (every maker, _ in makers { order.may_overlap(filler, maker) }) {
      result is some(race) and race.fillers.has(filler)
    }
  }

  // Steps that each make sure of a folder first never race for making it.
  claim if result is some(race) and resource.writers.by_write_or_remove().is_empty() {
    race.writers.is_empty()
      and every filler in race.fillers { not resource.has_mkdir_before_filling(filler) }
  }

  // Nobody is sent to mend a step that's already ordered with every writer.
  claim if result is some(race) {
    race.readers.size + race.writers.size + race.fillers.size > 0
      and (every step in race.readers {
        resource.readers.has(step) and races(resource.writers.by_any, order, step)
      })
      and (every step in race.writers {
        resource.kind is :file
          and resource.writers.by_any.has(step)
          and races_to_write(resource, order, step)
      })
      and (every step in race.fillers {
        resource.writers.by_any_below().has(step) and races_to_fill(resource, order, step)
      })
  }

  readers = resource.readers.keys().filter(step => has_rival(resource.writers.by_any, order, step))
  writers: List<StepId> = match resource.kind {
    :file => resource.writers.by_any.keys()
      .filter(step => has_rival(clashing_writers(resource, step), order, step))
    :folder => []  // Steps can add their own files to one folder in any order.
  }

  fillers =
    resource.writers.by_any_below().keys().filter(step => has_folder_rival(resource, order, step))
  if readers.is_empty() and writers.is_empty() and fillers.is_empty() { return none }
  Race { readers, writers, fillers }
}

spec fn races(writers: StepLines, order: Order, step: StepId) -> Bool {
  any writer, _ in writers { order.may_overlap(step, writer) }
}

fn has_rival(writers: StepLines, order: Order, step: StepId) -> Bool {
  claim result == races(writers, order, step)

  writers.any((writer, _) => order.are_unordered(step, writer))
}

spec fn races_to_write(file: Resource, order: Order, step: StepId) -> Bool {
  if file.writers.by_write_or_remove().has(step) {
    races(file.writers.by_any, order, step)
  } else {
    races(file.writers.by_write_or_remove(), order, step)
  }
}

// Two `mkdir` lines of one path never race with each other.
pub fn clashing_writers(file: Resource, writer: StepId) -> read StepLines {
  if file.writers.by_write_or_remove().has(writer) {
    file.writers.by_any
  } else {
    file.writers.by_write_or_remove()
  }
}

spec fn races_to_fill(folder: Resource, order: Order, filler: StepId) -> Bool {
  is_excused = folder.has_mkdir_before_filling(filler)
    or any maker, _ in folder.writers.by_mkdir() { order.precedes(maker, filler) }
  races(folder.writers.by_write_or_remove(), order, filler)
    or (races(folder.writers.by_mkdir(), order, filler) and not is_excused)
}

fn has_folder_rival(folder: Resource, order: Order, filler: StepId) -> Bool {
  claim result == races_to_fill(folder, order, filler)

  has_rival(folder.writers.by_write_or_remove(), order, filler)
    or (not is_sure_of(folder, order, filler)
      and has_rival(folder.writers.by_mkdir(), order, filler))
}

// Whether a `mkdir` of a folder comes before a step's writes into it in every run.
fn is_sure_of(folder: Resource, order: Order, filler: StepId) -> Bool {
  folder.has_mkdir_before_filling(filler)
    or folder.writers.by_mkdir().any((maker, _) => order.is_before(maker, filler))
}

// Returns the writers that a step races with. A Race doesn't keep these, since 10,000 steps that
// share a log file make 50 million pairs.
pub fn rivals(writers: StepLines, order: Order, step: StepId) -> List<StepId> {
  claim every writer, _ in writers { result.has(writer) == order.may_overlap(step, writer) }
  claim every rival in result { writers.has(rival) }

  writers.keys().filter(writer => order.are_unordered(step, writer))
}

spec fn wrote_before_read(resource: Resource, writer: StepId, reader: StepId) -> Bool {
  written_at = resource.writers.by_any.get(writer) else return false
  resource.readers.get(reader) is some(read_at) and written_at < read_at
}

// Returns the rivals whose work a reader only saw because they happened to run first.
pub fn lucky_writers(resource: Resource, order: Order, reader: StepId) -> List<StepId> {
  // Nobody is told that an order was luck if it's declared, or if the write came after the read.
  claim every writer in result {
    order.may_overlap(reader, writer) and wrote_before_read(resource, writer, reader)
  }

  claim every writer, _ in resource.writers.by_any {
    if order.may_overlap(reader, writer) and wrote_before_read(resource, writer, reader) {
      result.has(writer)
        == (resource.kind is :folder or not wrote_before_read(resource, reader, reader))
    }
  }

  if resource.kind is :file and resource.is_replaced_by(reader) { return [] }
  read_at = resource.readers[reader]
  rivals(resource.writers.by_any, order, reader)
    .filter(writer => resource.writers.by_any[writer] < read_at)
}

// Returns the steps that a step races with by writing into a folder.
pub fn folder_rivals(folder: Resource, order: Order, filler: StepId) -> List<StepId> {
  var found = rivals(folder.writers.by_write_or_remove(), order, filler)
  if is_sure_of(folder, order, filler) { return found }

  found.append(rivals(folder.writers.by_mkdir(), order, filler))
  found.sort()
  found.dedup()
  found
}

// Whether a step made or removed a folder before another first wrote into it.
pub fn came_before_filling(folder: Resource, rival: StepId, filler: StepId) -> Bool {
  filled_at = folder.writers.by_any_below()[filler]
  (folder.writers.by_mkdir().get(rival) is some(made_at) and made_at < filled_at)
    or (folder.writers.by_write_or_remove().get(rival) is some(written_at)
      and written_at < filled_at)
}
