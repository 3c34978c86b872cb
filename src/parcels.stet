// Carries the plan's bytes from the cores that work them out to the one that writes the files.
//
// The work is cut into numbered jobs, which the senders take in turn. Each sender has a queue of
// its own, so the receiver gets everything in order by going round the queues.
import error
import queue

// Some of a job's bytes. A segment is part of a file, or a line of the preview.
pub type Parcel { bytes: List<u8> = [], segments: List<Segment> = [], ends_job: Bool = false }
data Segment { end: Size, ends_file: Bool }

pub port Queues {
  handle(sender: Int, take request: queue.Request<Parcel>) -> queue.Response<Parcel>
}

pub locked type SenderQueue { parcels: queue.Queue<Parcel> }

pub fn SenderQueue.new() -> SenderQueue { SenderQueue { parcels: queue.Queue<Parcel>.new(4) } }

pub SenderQueue is Queues {
  fn handle(
    edit self,
    _sender: Int,
    take request: queue.Request<Parcel>,
  ) -> queue.Response<Parcel> {
    @parcels.handle(request)
  }
}

// Another core has failed, and its failure is the one that's reported.
fn interrupted() -> never { fail error.other("it was interrupted") }

// A job that has more bytes than this sends them on, so that long names can't fill the memory.
const parcel_size = 1 << 19

pub type Sender { number: Int, parcel: Parcel = Parcel {} }

pub fn Sender.new(number: Int) -> Sender { Sender { number } }

// Adds a segment to the current job.
pub fn Sender.add(edit self, bytes: [u8], ends_file: Bool) {
  if @parcel.bytes.size >= parcel_size { @send() }
  if @parcel.bytes.is_empty() { @parcel.bytes.reserve(parcel_size) }
  @parcel.bytes.extend(bytes)
  @parcel.segments.push(Segment { end: @parcel.bytes.size, ends_file })
}

// Every job has to have a segment.
pub fn Sender.end_job(edit self) {
  @parcel.ends_job = true
  @send()
}

fn Sender.send(edit self) {
  number = @number
  parcel = replace(edit @parcel, Parcel {})
  if not queue.put(request => Queues.handle(number, request), parcel) { interrupted() }
}

pub type Receiver { senders: Int, job: Size = 0, parcel: Parcel = Parcel {}, next: Size = 0 }
  where senders > 0

pub fn Receiver.new(senders: Int) -> Receiver { Receiver { senders } }

// Passes `add` the next segment, and returns whether that ends its file.
pub fn Receiver.pass_on<E>(edit self, add: fn([u8]) fails E | error.Error) -> Bool {
  if @next == @parcel.segments.size {
    @job += Int(@parcel.ends_job)
    sender = @job % @senders
    :ok(parcel) = queue.pop<Parcel>(request => Queues.handle(sender, request)) else interrupted()
    (@parcel, @next) = (parcel, 0)
  }

  start = if @next == 0 { 0 } else { @parcel.segments[@next - 1].end }
  segment = @parcel.segments[@next]
  add(@parcel.bytes[start..segment.end])
  @next += 1
  segment.ends_file
}
