# untangle
This package separates a huge multichannel recording into tracks, in the buffer that it's already in.

A recorder stores one sample from each microphone in turn, which is the *interleaved* layout. One such
round is a *frame*, and each microphone is a *channel*. An editor wants one whole track after another,
which is the *planar* layout. The package converts either way without a second buffer, so the recording
can nearly fill your memory. The same job can reorder, drop or flip channels, and convert the samples to
another kind.

## Separating a recording
Make a program, and add the package to it:

    stet new session tool empty
    cd session
    stet add path/to/untangle audio/untangle

Put this in src/main.stet, and run it with `stet run src/main.stet`.

```stet
import audio/untangle { Recording }

fn main() {
  // Three frames of the channels a, b and c. Each pair of characters is one 16-bit sample.
  var buffer = copy "a1b1c1a2b2c2a3b3c3".bytes
  session = Recording { layout: :interleaved, sample: :int16, channels: 3, frames: 3 }

  // Put c first and a second, and drop b.
  job = untangle.plan(session, :planar, keep: [2, 0])
  job.run(edit buffer)

  Console.print(buffer[..job.to.size()].utf8_lossy())  // c1c2c3a1a2a3
  Console.print(buffer.chunk(1, job.to.track_size()).utf8_lossy())  // a1a2a3
}
```

1. **Describe the audio** with a `Recording`. If the counts come from a file, use `Recording.checked`,
   which returns none when they're impossible.
2. **Plan the job** with `plan`. `keep` lists the result's channels in their new order, counting from 0,
   and `sample` is the kind to convert to. Leave either out for no change. `plan` refuses a job that keeps
   no channel (`no_channel_kept`), names one that isn't there (`no_such_channel`), or lists one twice
   (`kept_twice`).
3. **Make room.** The buffer needs `job.buffer_size()` bytes, which is the size before or after, whichever
   is larger. If memory is tight, make it that large before you read the recording into its start.
4. **Run the job.** The result is the buffer's first `job.to.size()` bytes. If `run` refuses, with
   `BufferTooSmall`, `WouldClip` or `CannotFlip`, it has changed nothing.

Samples are little-endian. They can be the signed integers `:int16`, `:int24` and `:int32`, or the floats
`:float32` and `:float64`, whose full scale is 1.0. A job converts any kind to any other. It *narrows*
unless the new kind holds every value of the old one, so any float to any integer narrows, and so does
`:int32` to `:float32`. Narrowing rounds to the nearest value, with no dither.

`job.steps` describes the job, with the recording before and after each step, and leaves out flips. `run`
may combine steps, or drop and narrow in the other order. demo/main.stet is a longer example that prints
them.

## Before you rely on it
- **Keep the recording's file until the result is saved.** The buffer isn't usable while `run` works.
  Running out of memory stops the program with the buffer half converted, and a caller's limit on CPU time
  can stop a job partway too.
- **Save only the result.** Audio from dropped channels may stay in the buffer past it.
- **A `:float64` that's too large for a `:float32` becomes an infinity,** with no refusal.
- **The times on this page need an optimized build,** such as `stet build` makes. One with `--dev` is
  about 30 times as slow.
- **Called from another language, your whole recording may be copied.** See "Memory".
- **Your own `claim never panics` around `job.run` isn't proved today.**

## Going to floats and back
`job.reversed()` returns the job that restores every byte, or none if the first one drops or narrows. Come
back with that, and not with a second `plan` that has the same lists. After reordering, the same numbers
name other microphones.

An *over* is a float that's above 1.0, below -1.0 or a NaN. If a kept channel has any, a job from floats
to integers fails with `WouldClip`. That has their number, and the frame and channel of the first,
counting from 0 in the recording before the job. The first is in the earliest frame, and then the lowest
channel.

To clip them instead, give `allow_clipping: true` to `plan` or to `reversed`, which never inherits it. An
over then becomes the largest or the smallest integer, a NaN becomes 0, and `run` returns how many it
clipped.

```stet
import audio/untangle { Recording, WouldClip }

fn main() {
  session = Recording { layout: :interleaved, sample: :int24, channels: 2, frames: 48_000 }

  // Swap the two microphones, and flip channel 0, which becomes the second track.
  to_floats = untangle.plan(session, :planar, keep: [1, 0], sample: :float32, flip: [0])
  var buffer = List.filled(to_floats.buffer_size(), u8(0))  // Read the recording into its start.
  to_floats.run(edit buffer)

  // An edit pushes that track's last sample past full scale.
  buffer.store_le32(buffer.size - 4, F32(1.5).bits())

  back = to_floats.reversed() else panic("a :float32 holds every :int24")
  _ = back.run(edit buffer) catch WouldClip(refusal) {
    // The buffer is as it was, so you can mend the floats, or choose to clip them as this does.
    WouldClip { overs, frame, channel } = refusal
    Console.print("{overs} at frame {frame} of channel {channel}")  // 1 at frame 47999 of channel 1

    clip = to_floats.reversed(allow_clipping: true) else panic("a :float32 holds every :int24")
    Console.print("{clip.run(edit buffer)} clipped")  // 1 clipped
  }

  // The edited sample is back in channel 0, flipped back and clipped.
  last_frame = buffer.chunk(47_999, session.frame_size())
  Console.print("{i32.wrap(last_frame.load_le32(0) <<% 8) >> 8}")  // -8388608
}
```

## Flipping a microphone
If a cable was wired backwards, list its channel in `flip`. Each of its samples is negated, and then
converted and rounded as any other is. `flip` counts the channels as they are before the job, and may name
one that the job drops.

**The smallest integer, such as -32,768 in 16 bits, has no negative of its own kind.** If a kept, flipped
channel has it, a job that keeps its kind of integer fails with `CannotFlip`. That has the number of such
samples and the place of the first. Allowing clipping doesn't help, since the reverse job couldn't restore
them.

As any other kind, that sample becomes the largest integer or 1.0, and isn't counted as an over. So the way
round is to flip the take as a wider kind, and then narrow it in a second job. The sample ends up one step
short of its true negative. **This needs a larger buffer.** It grows by half for `:int16` by way of
`:int24`, and by a third for `:int24` by way of `:int32`. It doubles for `:int32` by way of `:float64`.

```stet
import audio/untangle { Recording }

fn main() {
  // The track is 100 and -32,768, in four bytes. As 24 bits it needs six.
  var buffer: List<u8> = [100, 0, 0, 0x80, 0, 0]
  track = Recording { layout: :planar, sample: :int16, channels: 1, frames: 2 }

  widen = untangle.plan(track, :planar, sample: :int24, flip: [0])
  widen.run(edit buffer)  // That leaves -25,600 and 8,388,607.
  untangle.plan(widen.to, :planar, sample: :int16).run(edit buffer)
  Console.print("{i16.wrap(buffer.load_le16(0))} {i16.wrap(buffer.load_le16(2))}")  // -100 32767
}
```

## What's proved
These hold for every job and buffer, in the code that ships, unless memory or CPU time runs out.
- **Each channel of the result has the microphone that you asked for,** with its samples in their original
  order. It's flipped if you listed it, and never otherwise. Without a flip or a change of kind, every bit
  is kept.
- **`run` never panics, always ends, and changes nothing past `buffer_size()`.** If it fails, the buffer
  is as it was. Dropping, and narrowing to fewer bytes, never come after widening.
- **The refusals come exactly when this page says.** A buffer that's too small is refused for that first.
  The counts of overs and of smallest integers are exact, and so is the place of the first. Neither `plan`
  nor `Recording.checked` panics, and the latter refuses just a negative length, no channels, and over
  2^53 channels or samples.
- **There and back restores every byte.** However you edit the samples in between, each microphone returns
  to its place the right way up. From `:float32` to `:float64`, the proof assumes that each float survives
  the trip.
- **Conversions keep the level, and never wrap around.** Widening is exact. Narrowing to an integer gives
  the nearest value, with ties going up, and stops at the largest. An `:int32` becomes the nearest
  `:float32`, with ties to even, and a `:float64` becomes what Stet's `F32(x)` gives. Between floats, a
  NaN stays a NaN.
- **A flipped integer has the opposite level,** or the nearest that the new kind has. An integer zero
  always becomes positive zero as a float. Flipping a float changes only its sign, before it's narrowed or
  clipped.
- **A change of layout sets little audio aside.** That's at most 192 tiles of blocks and 20 of ragged ends,
  with a tile counted as under "Memory". By its own count, it's also at most 22 MiB plus a twentieth of
  `buffer_size()`. Each pass is given the `tile_size` that "Speed" describes.

In your own program, `stet prove` proves some of these claims again, and `stet prove deps` proves them
all. Each takes a few minutes the first time, but a build doesn't wait for that.

## What's only tested
- **A job's whole memory is measured,** on hundreds of jobs of every shape and tile size. No proof adds up
  what the code allocates, or says that its count of the audio that's set aside leaves nothing out.
- **The compiled code** is compared with a plain version (fuzz/plain.stet) on 30,000 random jobs, and
  every sample is checked in jobs of up to 7.4 GB.
- **Some facts about floats are tested.** Every `:float32` survives the trip to `:float64`, and the
  proofs' idea of a float's value agrees with the processor on every 32-bit float and integer. The sign of
  a zero, and a NaN's sign and payload, are compared with the plain version at another width.
- **The details of the answers are tested.** Those are the `action` of each step, the reason and channel
  in `plan`'s refusals, the sizes in `BufferTooSmall`, and the messages.
- **Speed is measured** by the scripts in slow/.

To check the package, run `stet prove --thorough` and `stet test --thorough --scripts`, which needs 8 GB
of memory. Run the scripts in slow/ by hand. The comparison with the processor is one of them.

## Speed
On four cores, changing the layout of five minutes of 64-channel, 24-bit, 96 kHz audio (5.5 GB) took 0.55
seconds. Coming back from floats takes up to about twice as long as from integers. Flipping two channels
adds almost nothing, and flipping all 64 takes up to about five times as long. More channels are slower:
18 GiB took 2.5 seconds with 64, and 6.5 with 1,021. The worst shape is a square, and 65,536 channels of
as many frames (8 GiB) took 15 seconds.

`run` works on a *tile* of frames at a time, and takes an optional `tile_size` in bytes. The default is
512 KiB, or 64 bytes for each channel if that's more. For thousands of channels, a few megabytes is
faster. **If `buffer_size()` is over 8 MiB, a `tile_size` that's smaller than the default counts as the
default.** Apart from that it's an upper limit, though a tile has at least one frame. A job uses a smaller
tile if yours would take too much memory.

To time your own machine, on a range of jobs in 2,048 MiB, or on a day's work in 6.9 GB, run one of these:

    stet build bench/main.stet -o tmp/bench && tmp/bench 2048
    stet build bench/session.stet -o tmp/session && tmp/session

## How it works
1. Each tile is transposed through a scratch area, which makes a *block* of each kept track. The blocks
   are parked where earlier tiles were. Channels are dropped, and samples usually converted, on the way.
2. Whole blocks are moved along permutation cycles to their final places.
3. The *ragged ends*, which no block covers, were saved beforehand and are written last.

Interleaving takes those steps in reverse. Flipping takes a pass of its own, and so does the search for
overs or for the smallest integer. To read the code, start at `Job.run` in untangle.stet. grid.stet
explains the blocks, budget.stet sets the policy on memory, and model.stet defines what the claims say of
a recording's bytes.

## Memory
**On four cores, a job takes at most 32 MiB beside the buffer, plus a sixteenth of `buffer_size()`, plus
64 bytes for each channel that you list in `keep` or `flip`.** That holds for any shape and tile size. The
five minutes above took 3 MiB, and the square took 106.

**The limit holds for callers in Stet.** The code that Stet generates for another language may copy the
recording.
- **Python and Wasm copy it,** so leave room for a second buffer.
- **C, Rust and Go keep to the limit,** if your export takes the buffer as `edit buffer: [u8]`. Don't take
  it as a `List<u8>`, which is copied. This was measured by hand, and no test checks it.
- From any other language, such as JavaScript, expect a copy until you've measured.

`run` also keeps to these finer limits:
- A change of layout usually takes 10 to 20 tiles of audio, and at most 220. If the width changes,
  multiply a tile by the larger width over the smaller. So a recording of under about 20 tiles may be set
  aside whole, but only if it fits in 22 MiB and a twentieth of `buffer_size()`.
- Its lists take about 400 bytes for each channel, and two bits for each block.
- A pass that only picks channels or converts samples takes three tiles for each core, of at most 512 KiB
  each.
- Counting overs takes 64 KiB for each core, however many it finds.

With over 8,192 channels and fewer frames, a job treats the frames as the channels. Swap those two words
in the finer limits, and in the default tile size.
