// Claims about more than one call, and about what the samples that run leaves stand for.

import ./floats { clipped, exact32, exact64, in_24_digits }
import ./model {
  comes_back, fits, flipped, flips_back, is_over, is_smallest, resized,
  same_recordings_are_same_bytes,
}
import ./samples { Sample, level_of, narrow_float, step, to_level, widen_float }
import ./untangle { Job, TileSize, holds_all_of }

// A job that neither drops nor narrows, and then its reverse, restore every byte. The two may use
// different tiles, and either may allow clipping. The first is only refused for flipping the
// smallest integer as its own kind.
pub fn there_and_back(
  job: Job,
  edit buffer: [u8],
  tile_size: TileSize?,
  back_tile_size: TileSize?,
  back_may_clip: Bool,
) {
  proved require job.to.channels >= job.from.channels, holds_all_of(job.to.sample, job.from.sample)
  proved require job.buffer_size() <= buffer.size

  // The prover doesn't know that F32(F64(x)) is x, so test/fuzz.sh tries every float.
  spec floats_come_back = every bits: u32 { narrow_float(widen_float(bits)) == bits }
  spec widens_floats = job.from.sample == :float32 and job.to.sample == :float64

  claim never panics
  spec keeps_integers = job.from.sample == job.to.sample and not job.from.sample.is_float
  claim succeeds == (not keeps_integers or job.flips_no_misfit(old buffer))
  claim if floats_come_back or not widens_floats {
    buffer[..job.from.size()] == (old buffer)[..job.from.size()]
  }

  back = job.reversed(back_may_clip) else panic("nothing was dropped or narrowed")
  job.run(edit buffer, tile_size)

  // No integer becomes an over, so the way back isn't refused.
  prove if job.to.sample.is_float and not job.from.sample.is_float {
    every frame in 0..job.to.frames {
      every channel in 0..job.to.channels {
        not is_over(model.sample_at(buffer, job.to, frame, channel), job.to.sample)
      }
    }
  } by {
    prove every bits: u32 {
      if fits(bits, job.from.sample.width) {
        not is_over(resized(bits, job.from.sample, job.to.sample), job.to.sample)
          and not is_over(flipped(bits, job.from.sample, job.to.sample), job.to.sample)
      }
    } by {
      integer_keeps_its_level(bits, job.from.sample)
    }
  }

  // Nor does a flipped integer become the smallest.
  proof if keeps_integers {
    prove every frame in 0..job.to.frames {
      every channel in 0..job.to.channels {
        if job.flips(channel) {
          not is_smallest(model.sample_at(buffer, job.to, frame, channel), job.to.sample)
        }
      }
    } by {
      bits = model.sample_at(old buffer, job.from, frame, job.source_of(channel))
      negative_can_be_flipped(bits, job.from.sample)
    }
  }

  back.run(edit buffer, back_tile_size)
  proof if floats_come_back or not widens_floats {
    prove every frame in 0..job.from.frames {
      every channel in 0..job.from.channels {
        model.sample_at(buffer, job.from, frame, channel)
          == model.sample_at(old buffer, job.from, frame, channel)
      }
    } by {
      prove 0 <= back.source_of(channel) < job.to.channels
      bits = model.sample_at(old buffer, job.from, frame, channel)
      if back.flips(channel) {
        flips_back(bits, job.from.sample, job.to.sample)
      } else {
        comes_back(bits, job.from.sample, job.to.sample)
      }
    }

    same_recordings_are_same_bytes(buffer, old buffer, job.from)
  }
}

// No flip makes the smallest integer.
proof fn negative_can_be_flipped(bits: Int, sample: Sample) {
  require not sample.is_float, fits(bits, sample.width)
  claim not is_smallest(flipped(bits, sample, sample), sample)
}

// An integer keeps its level as a float, and zero becomes positive zero. Only one of 32 bits can be
// rounded.
pub proof fn integer_keeps_its_level(bits: u32, from: Sample) {
  require not from.is_float, fits(bits, from.width)

  spec level = level_of(bits, from.width)
  spec (narrow, wide) = (resized(bits, from, :float32), resized(bits, from, :float64))
  claim exact64(u64(wide)).has_level(level)
  claim exact32(u32(narrow))
    .has_level(if from == :int32 { in_24_digits(i32(level)) } else { level })
  claim not is_over(narrow, :float32) and not is_over(wide, :float64)
  claim if bits == 0 { narrow == 0 and wide == 0 }

  prove to_level(bits, from.width) == level
  floats.float32_has_the_level(i32(level))
  floats.float64_has_the_level(i32(level))
}

// A float becomes the nearest integer, or is clipped if it's an over.
pub proof fn float_keeps_its_level(bits: u64, from: Sample, to: Sample) {
  require from.is_float, not to.is_float, fits(bits, from.width)

  spec value = if from == :float32 { F64(F32.from_bits(u32(bits))) } else { F64.from_bits(bits) }
  spec exact = if from == :float32 { exact32(u32(bits)) } else { exact64(bits) }
  spec level = level_of(u32(resized(bits, from, to)), to.width)
  claim if not is_over(bits, from) { level == exact.nearest_int(to.width) * step(to.width) }
  claim if is_over(bits, from) {
    level == clipped(value > 1.0, value < -1.0, to.width) * step(to.width)
  }

  // However loud it is, it never wraps around.
  claim (if value > 0.0 { level >= 0 }) and if value < 0.0 { level <= 0 }

  sample = if from == :float32 {
    floats.from_float32(u32(bits), to.width)
  } else {
    floats.from_float64(bits, to.width)
  }

  if from == :float32 {
    floats.float32_is_rounded_or_clipped(u32(bits), to.width)
  } else {
    floats.float64_is_rounded_or_clipped(bits, to.width)
  }

  prove level == Int(sample) * step(to.width)
}

// A flipped integer has the opposite level, or the nearest that the new kind has, with ties going
// up.
pub proof fn flipped_integer_is_opposite(bits: u32, from: Sample, to: Sample) {
  require not from.is_float, not to.is_float, fits(bits, from.width)

  spec before = level_of(bits, from.width)
  spec after = level_of(u32(flipped(bits, from, to)), to.width)
  spec (error, one) = (after + before, step(to.width))
  claim -one < 2 * error <= one or (after == (1 << 31) - one and -one <= error < 0)
  claim if to.width >= from.width and not is_smallest(bits, from) { after == -before }

  // However loud it is, it never wraps around.
  claim (if before > 0 { after <= 0 }) and if before < 0 { after >= 0 }

  // Only the smallest integer is refused.
  claim is_smallest(bits, from) == (before == -(1 << 31))
}

// As a float it has the opposite of the level that it would have had, and zero stays positive.
pub proof fn flipped_integer_is_opposite_float(bits: u32, from: Sample) {
  require not from.is_float, fits(bits, from.width)

  spec level = level_of(bits, from.width)
  spec (narrow, wide) = (flipped(bits, from, :float32), flipped(bits, from, :float64))
  claim exact64(u64(wide)).has_level(-level)
  claim exact32(u32(narrow))
    .has_level(if from == :int32 { -in_24_digits(i32(level)) } else { -level })
  claim not is_over(narrow, :float32) and not is_over(wide, :float64)
  claim if bits == 0 { narrow == 0 and wide == 0 }

  integer_keeps_its_level(bits, from)
  if from == :int32 {
    opposite = u32(model.negated(bits, from, :stays))
    integer_keeps_its_level(opposite, from)
    prove in_24_digits(i32(level_of(opposite, 4))) == -in_24_digits(i32(level))
  }
}

// Flipping a float changes only its sign. That comes before it's narrowed, so an over is clipped by
// its new sign.
pub proof fn flipped_float_changes_only_its_sign(bits: u64, from: Sample, to: Sample) {
  require from.is_float, fits(bits, from.width)

  spec opposite = bits ^ (u64(1) << (8 * from.width - 1))
  claim if from == :float32 and to == :float64 {
    flipped(bits, from, to) == u64(resized(bits, from, to)) ^ (u64(1) << 63)
  } else {
    flipped(bits, from, to) == resized(opposite, from, to)
  }

  claim is_over(opposite, from) == is_over(bits, from)

  if from == :float32 {
    prove floats.is_over32(u32(opposite)) == floats.is_over32(u32(bits))
  } else {
    prove floats.is_over64(opposite) == floats.is_over64(bits)
  }
}
