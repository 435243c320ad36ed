// Separates ten seconds of a four-microphone session into tracks, and then shows a way back.
import untangle { Recording }

const microphones = ["violins", "cellos", "talkback", "horns"]

// Each microphone plays a sawtooth, and each is louder than the one before it.
fn record(session: Recording) -> List<u8> {
  var bytes = List<u8>()
  for frame in 0..session.frames {
    for channel in 0..session.channels { bytes.put_le16(u16(frame % 100 * (channel + 1))) }
  }

  bytes
}

fn main() {
  session = Recording { layout: :interleaved, sample: :int16, channels: 4, frames: 480_000 }
  var buffer = record(session)

  // Put the horns first, drop the talkback, and widen to 32 bits.
  keep = [3, 0, 1]
  job = untangle.plan(session, :planar, keep, sample: :int32)
  for step in job.steps {
    Console.print("{step.action}: {step.from.size()} to {step.to.size()} bytes")
  }

  // If memory is tight, make the buffer this large before reading the recording into it.
  buffer.grow_to(job.buffer_size(), 0)
  job.run(edit buffer)

  for position, channel in keep {
    track = buffer.chunk(position, job.to.track_size())
    opening = List.filled_by(4, frame => i32.wrap(track.load_le32(frame * 4)))
    Console.print("{microphones[channel]}: {opening}")
  }

  // A job that neither drops nor narrows can be reversed.
  tracks = copy buffer
  weave = untangle.plan(job.to, :interleaved, keep: [1, 2, 0])
  weave.run(edit buffer)
  back = weave.reversed() else panic("nothing was dropped or narrowed")
  back.run(edit buffer)
  Console.print("there and back restores every byte: {buffer == tracks}")
}
