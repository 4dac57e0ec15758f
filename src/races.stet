// Finds steps that touch the same thing with nothing to say which goes first.
import ./ordering { Order }
import ./plans { StepId }
import ./traces { Resource }

pub data Race {
  readers: List<StepId>,  // Those that are unordered with a writer.
  writers: List<StepId>,  // Those that are unordered with another writer.
  fillers: List<StepId>,  // Those that write into a folder, unordered with its making or removal.
}

pub fn find(resource: Resource, order: Order) -> Race? {
  // Unordered steps that touch one file are flagged if either writes it.
  claim every writer, _ in resource.writers {
    every reader, _ in resource.readers {
      if order.may_overlap(reader, writer) { result is some(race) and race.readers.has(reader) }
    }
  }

  claim every writer, _ in resource.writers {
    every other, _ in resource.writers {
      if resource.kind is :file and order.may_overlap(other, writer) {
        result is some(race) and race.writers.has(other)
      }
    }
  }

  // So is a step that writes into a folder, unordered with its making or removal.
  claim every filler, _ in resource.fillers {
    if races_to_fill(resource, order, filler) { result is some(race) and race.fillers.has(filler) }
  }

  // Nobody is sent to mend a step that's already ordered with every writer.
  claim if result is some(race) {
    race.readers.size + race.writers.size + race.fillers.size > 0
      and (every step in race.readers {
        resource.readers.has(step) and races(resource, order, step)
      })
      and (every step in race.writers {
        resource.kind is :file and resource.writers.has(step) and races(resource, order, step)
      })
      and (every step in race.fillers {
        resource.fillers.has(step) and races_to_fill(resource, order, step)
      })
  }

  readers = resource.readers.keys().filter(step => has_rival(resource, order, step))
  writers: List<StepId> = match resource.kind {
    :file => resource.writers.keys().filter(step => has_rival(resource, order, step))
    :folder => []  // Steps can add their own files to one folder in any order.
  }

  fillers = resource.fillers.keys().filter(step => has_folder_rival(resource, order, step))
  if readers.is_empty() and writers.is_empty() and fillers.is_empty() { return none }
  Race { readers, writers, fillers }
}

spec fn races(resource: Resource, order: Order, step: StepId) -> Bool {
  any writer, _ in resource.writers { order.may_overlap(step, writer) }
}

fn has_rival(resource: Resource, order: Order, step: StepId) -> Bool {
  claim result == races(resource, order, step)

  resource.writers.any((writer, _) => order.are_unordered(step, writer))
}

spec fn races_to_fill(folder: Resource, order: Order, filler: StepId) -> Bool {
  any writer, _ in folder.path_writers { order.may_overlap(filler, writer) }
}

fn has_folder_rival(folder: Resource, order: Order, filler: StepId) -> Bool {
  claim result == races_to_fill(folder, order, filler)

  folder.path_writers.any((writer, _) => order.are_unordered(filler, writer))
}

// Returns the writers that a step races with. A Race doesn't keep these, since 10,000 steps that
// share a log file make 50 million pairs.
pub fn rivals(resource: Resource, order: Order, step: StepId) -> List<StepId> {
  claim every writer, _ in resource.writers {
    result.has(writer) == order.may_overlap(step, writer)
  }

  claim every rival in result { resource.writers.has(rival) }

  resource.writers.keys().filter(writer => order.are_unordered(step, writer))
}

spec fn wrote_before_read(resource: Resource, writer: StepId, reader: StepId) -> Bool {
  written_at = resource.writers.get(writer) else return false
  resource.readers.get(reader) is some(read_at) and written_at < read_at
}

// Returns the rivals whose work a reader only saw because they happened to run first.
pub fn lucky_writers(resource: Resource, order: Order, reader: StepId) -> List<StepId> {
  // Nobody is told that an order was luck if it's declared, or if the write came after the read.
  claim every writer in result {
    order.may_overlap(reader, writer) and wrote_before_read(resource, writer, reader)
  }

  claim every writer, _ in resource.writers {
    if order.may_overlap(reader, writer) and wrote_before_read(resource, writer, reader) {
      result.has(writer)
        == (resource.kind is :folder or not wrote_before_read(resource, reader, reader))
    }
  }

  if resource.kind is :file and resource.is_made_by(reader) { return [] }
  read_at = resource.readers[reader]
  rivals(resource, order, reader).filter(writer => resource.writers[writer] < read_at)
}

// Returns the steps that a step races with by writing into a folder.
pub fn folder_rivals(folder: Resource, order: Order, filler: StepId) -> List<StepId> {
  folder.path_writers.keys().filter(writer => order.are_unordered(filler, writer))
}

// Whether a step made or removed a folder before another first wrote into it.
pub fn came_before_filling(folder: Resource, rival: StepId, filler: StepId) -> Bool {
  folder.path_writers[rival] < folder.fillers[filler]
}
