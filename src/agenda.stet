// Deals out jobs to the cores, and gives their batches back in order, to one core at a time.
//
// A job may turn out to be more than one core should do. That core then does the first part, and
// puts the rest back, where it comes before every later job.
import io
import system { Stat }
import tasks
import ./batches { Batch }

pub type Job =
  | files(from: Size, to: Size)                    // these files, which haven't been opened
  | range(file: Size, Stat, from: Size, to: Size)  // from the first cut at each of these offsets
  | stream(Stream)                                 // the rest of an input that's read in order

// `pending` has been read but not scanned, and starts at the offset `origin`.
pub data Stream { file: Size, reader: io.Reader?, origin: Size = 0, pending: List<u8> = [] }

pub type Ticket = Size

pub type Turn =
  | fill(Ticket, Job, Batch)  // Do this job, and pass the batch to `hand_in`.
  | print(Batch)              // This batch is the next. Print it, and pass it to `recycle`.
  | all_done

type Slot = waiting(Job) | running(Ticket) | filled(Batch) | printing

pub data Sizes {
  piece_bytes: Size where it > 0,
  files_per_job: Size where it > 0,
  batches_ahead: Size where it > 0,  // A job doesn't start with this many unprinted before it.
}

// The slots are in the order of the output.
pub type Agenda { sizes: Sizes, slots: List<Slot>, spares: List<Batch> = [], tickets: Ticket = 0 }

pub const changed = tasks.Notify.new()

pub locked port Jobs = Agenda { next_turn, put_back, hand_in, recycle }

pub fn Agenda.new(take first: Job, sizes: Sizes) -> Agenda {
  Agenda { sizes, slots: [:waiting(first)] }
}

// Returns none if there's nothing to do until another core has done something.
pub fn Agenda.next_turn(edit self) -> Turn? {
  if @slots.is_empty() { return :all_done }
  if @slots[0] is :filled(_) {
    :filled(batch) = replace(edit @slots[0], :printing) else panic("it was just tested")
    return :print(batch)
  }

  index = try @next_to_start()
  @tickets += 1
  :waiting(job) = replace(edit @slots[index], :running(@tickets)) else panic("it was just tested")
  (first, rest) = split(job, @sizes)
  if take rest is some(later) { @slots.insert(index + 1, :waiting(later)) }
  :fill(@tickets, first, @spares.pop() else Batch.new())
}

fn Agenda.next_to_start(self) -> Size? {
  for index, slot in @slots.first_items(@sizes.batches_ahead) {
    // An input that can be read only once is left alone until all before it has been printed.
    if slot is :waiting(job) and (index == 0 or job is not :stream(Stream { origin: 0, .. })) {
      return index
    }
  }

  none
}

fn split(take job: Job, sizes: Sizes) -> (Job, Job?) {
  match take job {
    :files(from, to) if to - from > sizes.files_per_job => {
      middle = from + sizes.files_per_job
      (:files(from, middle), :files(middle, to))
    }
    :range(file, stat, from, to) if to - from > sizes.piece_bytes => {
      middle = from + sizes.piece_bytes
      (:range(file, stat, from, middle), :range(file, stat, middle, to))
    }
    whole => (whole, none)
  }
}

// Adds a job straight after a running one.
pub fn Agenda.put_back(edit self, ticket: Ticket, take job: Job) {
  @slots.insert(@index_of(ticket) + 1, :waiting(job))
  changed.wake_all()
}

pub fn Agenda.hand_in(edit self, ticket: Ticket, take batch: Batch) {
  @slots[@index_of(ticket)] = :filled(batch)
}

pub fn Agenda.recycle(edit self, take batch: Batch) {
  _ = @slots.remove(0)
  @spares.push(batch)
  changed.wake_all()
}

fn Agenda.index_of(self, ticket: Ticket) -> Size {
  @slots.find_where(slot => slot is :running(held) and held == ticket)
    else panic("a ticket is only used until it's handed in")
}
