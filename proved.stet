// Claims about more than one call.

import ./model { comes_back, same_recordings_are_same_bytes }
import ./samples { narrow_float, widen_float }
import ./untangle { Job, TileSize, holds_all_of }

// A job that neither drops nor narrows, and then its reverse, restore every byte. The two may use
// different tiles.
pub fn there_and_back(
  job: Job,
  edit buffer: [u8],
  tile_size: TileSize?,
  back_tile_size: TileSize?,
) {
  proved require job.to.channels >= job.from.channels, holds_all_of(job.to.sample, job.from.sample)
  proved require job.buffer_size() <= buffer.size

  // The prover doesn't know that F32(F64(x)) is x, so test/fuzz.sh tries every float.
  spec floats_come_back = every bits: u32 { narrow_float(widen_float(bits)) == bits }
  spec widens_floats = job.from.sample == :float32 and job.to.sample == :float64

  claim never panics
  claim succeeds
  claim if floats_come_back or not widens_floats {
    buffer[..job.from.size()] == (old buffer)[..job.from.size()]
  }

  back = job.reversed() else panic("nothing was dropped or narrowed")
  job.run(edit buffer, tile_size)
  back.run(edit buffer, back_tile_size)
  proof if floats_come_back or not widens_floats {
    prove every frame in 0..job.from.frames {
      every channel in 0..job.from.channels {
        model.sample_at(buffer, job.from, frame, channel)
          == model.sample_at(old buffer, job.from, frame, channel)
      }
    } by {
      prove 0 <= back.source_of(channel) < job.to.channels
      comes_back(
        model.sample_at(old buffer, job.from, frame, channel),
        job.from.sample,
        job.to.sample,
      )
    }

    same_recordings_are_same_bytes(buffer, old buffer, job.from)
  }
}
