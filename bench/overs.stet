// Runs jobs that have overs, at full size. `trip` takes five minutes of an orchestra to floats and
// back in 7.4 GB, and `clip` clips one frame of 50 million channels.
import untangle { Recording, WouldClip }
import ./signal { Signal }

data WrongResult { check: Text }

fn trip() {
  orchestra = Recording { layout: :interleaved, sample: :int24, channels: 64, frames: 28_800_000 }
  there = untangle.plan(orchestra, :planar, sample: :float32, allow_clipping: true)
  back = there.reversed() else panic("a float holds every 24-bit integer")
  var buffer = List.filled(there.buffer_size(), u8(1))
  audio = Signal(:int24, :float32)
  audio.record(edit buffer[..orchestra.size()], orchestra)
  _ = audio.time(there, edit buffer, none)

  last = buffer.size - 4
  (original, over) = (buffer.load_le32(last), F32(1.5).bits())
  buffer.store_le32(last, over)
  var refusal: WouldClip? = none
  _ = back.run(edit buffer) catch WouldClip(reason) { refusal = reason }
  expected = WouldClip { overs: 1, frame: 28_799_999, channel: 63 }
  if refusal != expected or buffer.load_le32(last) != over {
    fail WrongResult { check: "the refusal" }
  }

  buffer.store_le32(last, original)
  if not audio.is_in(buffer, there.to) { fail WrongResult { check: "the refused buffer" } }
  _ = audio.time(back, edit buffer, none)
}

fn clip() {
  channels = 50_000_000
  from = Recording { layout: :interleaved, sample: :float32, channels, frames: 1 }
  var buffer = List.filled(from.size(), u8(1))
  for before in untangle.Layout.all {
    for after in untangle.Layout.all {
      for i in 0..channels { buffer.store_le32(i * 4, F32(2.0).bits()) }
      job = untangle.plan(
        Recording { ..from, layout: before },
        after,
        sample: :int16,
        allow_clipping: true,
      )
      if job.run(edit buffer) != channels { fail WrongResult { check: "the count" } }
      if any i in 0..channels { buffer.load_le16(i * 2) != 32_767 } {
        fail WrongResult { check: "the clipped samples" }
      }
    }
  }
}

fn main() -> u8 {
  match Env.args().map(argument => "{argument}") {
    ["trip"] => trip()
    ["clip"] => clip()
    else => {
      Log.line("usage: overs trip, or overs clip")
      return 2
    }
  }

  0
}
