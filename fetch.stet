// Asks for bytes before they're needed. These are only hints, and can't change a result. Any
// address will do for one, so they're worked out with wrapping arithmetic, and can't stop a job.
//
// A core can wait for only a few cache lines at once, so the requests are spread through other
// work, and memory is never left idle. They also go to several pages in turn, which is a third
// faster than finishing one page before starting on the next.

pub const line_size = 64

// The number of pages, or of blocks, that are being fetched at any time.
pub const streams = 8

const page_bits = 12
const page_size = 1 << page_bits
const piece_size = page_size / streams
const step_size = streams * line_size

type PageStep = Int where -page_size <= it <= page_size

// A stretch of a walk through some bytes, which goes a page at a time from first_page. The walk is
// staggered: as it finishes one page, it gets an earlier piece of each of the next seven.
pub data Upcoming {
  bytes: [u8],
  first_page: Int,
  page_step: PageStep,
  start: Int = 0,
  size: Int = 0,
}

pub fn forward(bytes: [u8], from: Int) -> Upcoming {
  Upcoming { bytes, first_page: from, page_step: page_size }
}

pub fn backward(bytes: [u8], from: Int) -> Upcoming {
  Upcoming { bytes, first_page: from -% page_size, page_step: -page_size }
}

pub fn nothing() -> Upcoming { forward([], 0) }

// The stretch that begins this much further along the walk.
pub fn Upcoming.stretch(self, start: Int, size: Int) -> Upcoming {
  Upcoming { ..self, start: @start +% start, size }
}

// Asks for a stretch a little at a time.
pub type Pacer { upcoming: Upcoming, position: Int, goal: Int, pace: Int }

// The caller takes this many steps through its own work, and then calls finish.
pub inline fn Upcoming.pacer(self, steps: Int) -> Pacer {
  Pacer {
    upcoming: self,
    position: (@start +% (step_size - 1)) & -step_size,
    goal: @start,
    pace: @size.ceil_div(max(steps, 1)),
  }
}

pub inline fn Pacer.step(edit self) {
  @goal = @goal +% @pace
  if @position < @goal { @fetch_lines() }
}

pub inline fn Pacer.finish(edit self) {
  left = @upcoming.start +% @upcoming.size -% @position
  for _ in 0..left.ceil_div(step_size) { @fetch_lines() }
}

// Asks for a line of each stream.
inline fn Pacer.fetch_lines(edit self) {
  Upcoming { bytes, first_page, page_step, .. } = @upcoming
  page = first_page +% (@position >> page_bits) *% page_step
  at = page +% (page_size - piece_size + (@position & (page_size - 1)) / streams)
  for stream in 0..streams { bytes.prefetch(at +% stream * (page_step - piece_size)) }
  @position = @position +% step_size
}

pub fn Upcoming.fetch_now(self) {
  claim never panics

  var pacer = @pacer(1)
  pacer.finish()
}
