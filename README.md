# untangle
Converts a huge multichannel recording between the interleaved layout, with one sample from each
microphone in turn, and the planar one, with one whole track after another. It works in the buffer
that the recording is already in, and the same job can reorder, drop or flip channels, and convert samples
between five kinds of integer and float.

Add it to a program with `stet add path/to/untangle audio/untangle`.

```stet
import audio/untangle { Recording }

fn main() {
  // Three frames of three channels. Each pair of characters is one 16-bit sample.
  var buffer = copy "a1b1c1a2b2c2a3b3c3".bytes
  session = Recording { layout: :interleaved, sample: :int16, channels: 3, frames: 3 }

  job = untangle.plan(session, :planar, keep: [2, 0])
  job.run(edit buffer)

  Console.print(buffer[..job.to.size()].utf8_lossy())  // c1c2c3a1a2a3
  Console.print(buffer.chunk(1, job.to.track_size()).utf8_lossy())  // a1a2a3
}
```

| Call | What it does |
|-|-|
| `Recording { layout, sample, channels, frames }` | Describes a recording. For counts from a file, use `Recording.checked`, which returns none if they're impossible. |
| `plan(from, layout, keep:, sample:, allow_clipping:, flip:)` | Checks and plans a job. `keep` lists the result's channels in their new order, counting from 0. Leave out `keep` or `sample` for no change. `flip` lists the channels to negate. |
| `job.buffer_size()` | The room that the job needs, which is the size before or after, whichever is larger. If memory is tight, make the buffer this large before you read the recording into it. |
| `job.run(edit buffer)` | Converts the recording at the start of the buffer. The result is its first `job.to.size()` bytes. It returns the number of overs that it clipped, or fails with `BufferTooSmall`, `WouldClip` or `CannotFlip` and changes nothing. |
| `job.reversed(allow_clipping:)` | The job that restores every byte, or none if this one drops or narrows. It puts each microphone back in its place and the right way up. It allows clipping only if you ask here, whatever this job allows. |
| `job.steps` | What the job will do, with the recording before and after each step. `run` may take each tile through several steps in one pass, or drop and narrow in the other order. Flips aren't listed, since they don't change a recording's shape. |

Samples are little-endian: `:int16`, `:int24` and `:int32`, which are signed, and `:float32` and
`:float64`. A job can convert any of them to any other, and a float's full scale is 1.0. A change narrows
unless the new kind holds every value of the old one. So any float to any integer narrows, and so does
`:int32` to `:float32`. Narrowing rounds to the nearest value, with no dither. A buffer holds a usable
recording before and after `run`, but not during it.

demo/main.stet is a longer example, which drops, widens and goes back.

## To floats and back
```stet
import audio/untangle { Recording, WouldClip }

fn main() {
  session = Recording { layout: :interleaved, sample: :int24, channels: 2, frames: 48_000 }

  // Swap the two microphones, and flip channel 0, which becomes the second track.
  to_floats = untangle.plan(session, :planar, keep: [1, 0], sample: :float32, flip: [0])
  var buffer = List.filled(to_floats.buffer_size(), u8(0))  // Read the recording into its start.
  to_floats.run(edit buffer)

  // An edit pushes that track's last sample past full scale.
  buffer.store_le32(buffer.size - 4, F32(1.5).bits())

  back = to_floats.reversed() else panic("a :float32 holds every :int24")
  _ = back.run(edit buffer) catch WouldClip(refusal) {
    // The buffer is as it was, so you can mend the floats, or choose to clip them as this does.
    WouldClip { overs, frame, channel } = refusal
    Console.print("overs: {overs}, from frame {frame} of channel {channel}")  // 1, 47999 and 1

    clip = to_floats.reversed(allow_clipping: true) else panic("a :float32 holds every :int24")
    clipped = clip.run(edit buffer)
    Console.print("clipped: {clipped}")  // 1
  }

  // The edited sample is back in channel 0, flipped back and clipped.
  last_frame = buffer.chunk(47_999, session.frame_size())
  Console.print("{i32.wrap(last_frame.load_le32(0) <<% 8) >> 8}")  // -8388608
}
```

Come back with `reversed`, and not with a second `plan` that has the same lists. `keep` and `flip` count the
channels as they are before each job, so after reordering, the same numbers name other microphones.

In a job from floats to integers, an *over* is a sample of a kept channel that's above 1.0, below -1.0 or a
NaN. `WouldClip` has their number, and the place of the first, which is in the earliest frame and then the
lowest channel. Both count from 0, in the recording as it was before the refused job. With
`allow_clipping: true`, an over becomes the largest or the smallest integer, and a NaN becomes 0.

## Flipping a microphone
```stet
import audio/untangle { Recording }

fn main() {
  // One frame of 100, 200 and 7. The last microphone's cable was wired backwards.
  var buffer: List<u8> = [100, 0, 200, 0, 7, 0]
  session = Recording { layout: :interleaved, sample: :int16, channels: 3, frames: 1 }

  untangle.plan(session, :planar, keep: [2, 0], flip: [2]).run(edit buffer)
  Console.print("{i16.wrap(buffer.load_le16(0))} {i16.wrap(buffer.load_le16(2))}")  // -7 100
}
```

Each sample of a flipped channel becomes its negative, and is then converted and rounded as any other is.
`flip` counts from 0 in the recording before the job, wherever the channels end up, and may name one that
the job drops. `plan` refuses one that isn't there with `no_such_channel`, and one that's listed twice with
`kept_twice`.

**The smallest integer, such as -32,768 in 16 bits, has no negative of its own kind.** If a kept, flipped
channel has it, a job that keeps its kind of integer fails with `CannotFlip { count, frame, channel }`. That
has the number of such samples, and the place of the first, as `WouldClip` does for overs. Allowing clipping
doesn't help, since the reverse job couldn't restore them.

The way round is to flip the take as a wider kind, where that sample becomes the largest integer or 1.0,
and then narrow it in a second job. **That needs a larger buffer:** half as large again for `:int16` by way of
`:int24`, a third for `:int24` by way of `:int32`, and twice as large for `:int32` by way of `:float64`. The
sample ends up one step short of its true negative, and isn't counted as an over.

```stet
import audio/untangle { Recording }

fn main() {
  // The track is 100 and -32,768, in four bytes. As 24 bits it needs six.
  var buffer: List<u8> = [100, 0, 0, 0x80, 0, 0]
  track = Recording { layout: :planar, sample: :int16, channels: 1, frames: 2 }

  widen = untangle.plan(track, :planar, sample: :int24, flip: [0])
  widen.run(edit buffer)  // That leaves -25,600 and 8,388,607.
  untangle.plan(widen.to, :planar, sample: :int16).run(edit buffer)
  Console.print("{i16.wrap(buffer.load_le16(0))} {i16.wrap(buffer.load_le16(2))}")  // -100 32767
}
```

## How it works
1. Tiles of about 128 KiB are taken from the four quarters of the recording in turn, and transposed
   through a scratch area. Channels are dropped, and samples resized, on the way. Each kept track's
   block is parked where an earlier tile was, in the part of the buffer that it will end up in.
2. Whole blocks are moved along permutation cycles to their final places. No cycle leaves its part of
   the buffer, so the parts can be worked on side by side.
3. The ragged ends, which no block covers, were saved beforehand and are written last.

Interleaving takes those steps in reverse. Both passes use up to four cores, and are mostly limited by
the speed of memory. grid.stet has the details. A change of width takes a pass of its own if the layout
stays the same, or if a frame's size isn't a multiple of the planar sample's width. A job from floats to
integers first reads the recording once more, to count its overs. Flipping takes a pass of its own, which
comes first if the job narrows, and otherwise last. A job that flips integers and keeps their kind first
reads those channels, to look for the smallest.

On four cores, changing the layout of five minutes of 64-channel, 24-bit, 96 kHz audio (5.5 GB) took
0.55 seconds, and 18 GiB of it took about 2.5. Taking the five minutes to `:float32` takes about as long
as to `:int32`, and coming back takes up to about twice as long. Flipping two of the channels while
separating them adds almost nothing, and flipping all 64 takes up to about five times as long.

More channels make the blocks smaller, because a tile is never larger than `run`'s `tile_size`, or
than one frame if that's more. With 1,021 channels, 18 GiB took 6.5 seconds. A recording with over 8,192
channels and fewer frames is transposed with its frames as the channels, and is then picked from and resized
in passes of their own.

`tile_size` is in bytes. The default is 512 KiB, or 64 bytes for each channel if that's more. For thousands
of channels, a few megabytes is faster. **If `buffer_size()` is over 8 MiB, a `tile_size` that's smaller than
the job's default counts as the default.** Apart from that it's an upper limit, and a job uses a smaller tile
if yours would take too much memory.

To time your own machine, on a range of jobs in 2,048 MiB, or on a day's work in 6.9 GB:

    stet build bench/main.stet -o tmp/bench && tmp/bench 2048
    stet build bench/session.stet -o tmp/session && tmp/session

## Memory
**On four cores, with any tile size, a job of any shape takes at most 32 MiB, plus a sixteenth of
`buffer_size()`, plus 64 bytes for each channel that you list in `keep` or `flip`, beside the buffer.** That
total is tested. Only some limits on its largest part, the audio that a change of layout sets aside, are
proved (see "What's proved").

**The limit holds for callers in Stet. Called from another language, your whole recording may be copied,** by
the code that Stet generates around an exported function, even one that only runs a job.
- **Python and Wasm copy it,** so leave room for a second buffer. From Python, a 488 MiB `bytearray` took
  489 MiB more, where the limit is about 63.
- **C, Rust and Go keep to the limit,** if the export takes the buffer as `edit buffer: [u8]`. The same buffer
  took at most 6 MiB more from each. That was measured by hand, and no test checks it. Don't take it as a
  `List<u8>`, which is copied.
- For any other caller, such as JavaScript, expect a copy until you've measured.

A job usually takes 10 to 20 tiles, which came to 3 MiB for the five minutes. With any tile size, `run`
also takes at most:
- 220 tiles of audio. Count a tile as `tile_size`, or as the default where that takes its place, or as one
  frame if that's more, and multiply it by the larger width over the smaller. So a recording that's smaller
  than about 20 tiles may be set aside whole, but only if it fits in 22 MiB and a twentieth of `buffer_size()`.
- Or, while it picks or resizes in a pass of its own, three batches for each of the machine's cores. A
  batch is a tile, but at most 512 KiB.
- Or, while it counts overs, 64 KiB for each core, however many it finds.
- About 400 bytes of lists for each channel.
- About two bits for each block.

With over 8,192 channels and fewer frames, swap the words "frame" and "channel" there, and in the default
tile size. Apart from that, `plan` and `run` take up to 64 bytes for each channel that you list in `keep`,
and as many for each in `flip`.

Separating 130 frames of a million channels takes 4 MiB. The worst shape is a square: 65,536 channels of
as many frames (8 GiB) took 106 MiB, and 15 seconds.

## What's proved
These hold for every job, buffer and tile size, in the code that ships, with its vectors and threads.
model.stet defines what the claims say of a recording's bytes, and proofs/ has the reasons.
- After `run`, each channel of the result has the samples of the channel that you asked for there, in
  their original order and as the new kind. They're flipped if you listed that microphone, and never
  otherwise, however the job reorders the channels. If the kind stays the same, every bit of a channel that
  isn't flipped is kept.
- `run` never panics, always ends, and never changes a byte past `buffer_size()`. If it fails, the buffer is
  as it was. It fails with `BufferTooSmall` exactly when the buffer is too small.
- Given enough room, a job that keeps its kind of integer fails with `CannotFlip` exactly when a kept,
  flipped channel has the smallest integer. No other job fails with that.
- Given enough room, a job from floats to integers fails with `WouldClip` exactly when clipping isn't allowed
  and a channel that it searches has an over. That it searches just the kept channels, and all of them, is
  only tested. No other job fails with `WouldClip`.
- For the channels that are searched, the number of overs or of smallest integers is exact, and so is the
  place of the first.
- `reversed` gives a job exactly when nothing was dropped or narrowed, and running that restores every
  byte, including those of integers that went to floats, and of flipped microphones. From `:float32` to
  `:float64`, the proof assumes that each float survives being widened and narrowed, which is tested on all
  2^32 of them.
- A reverse job allows clipping exactly when you ask `reversed` for that. Either way, and however you've
  edited the samples, it puts each microphone back in its place, and flips just those that were flipped.
- Dropping, and narrowing to fewer bytes, come before widening, both in `job.steps` and in `run`'s passes.
  One pass may drop some channels and widen the others. No step or pass needs more than `buffer_size()`.
- `plan` refuses exactly the jobs that keep no channel, keep or flip one twice, or name one that isn't
  there. Any other job has the layout, sample, channels and order that you asked for, and allows clipping
  only if you did.
- `Recording.checked` refuses exactly a negative length, no channels, and over 2^53 channels or samples.
  Neither it nor `plan` panics, whatever counts or channels it's given.
- Widening an integer sample keeps its level exactly. Narrowing gives the nearest value that there is,
  so it never wraps around.
- Widening a float keeps its value exactly, and narrowing gives what Stet's own `F32(x)` does. A NaN stays
  a NaN, and nothing else becomes one.
- An integer of N bits becomes the float that's exactly its value over 2^(N-1), and zero becomes positive
  zero. From `:int32` to `:float32`, it's first rounded to 24 binary digits, with ties to even.
- A float that isn't an over becomes the integer nearest to its value times 2^(N-1), with ties going up, and
  stops at the largest. An over is clipped by its sign, a NaN becomes 0, and nothing wraps around.
- A flipped integer has the opposite level, or the nearest that the new kind has, with ties going up, so it
  never wraps around. As a float it has the opposite of the value that it would have had, and zero still
  becomes positive zero.
- Flipping a float changes only its sign bit. That comes before it's narrowed or clipped, and doesn't change
  whether it's an over.
- A change of layout holds at most 192 tiles of blocks and 20 of ragged ends outside the buffer. Count a tile
  as under "Memory", so it's up to four times as large if the width changes.
- A change of layout chooses a tile that, by its own count, sets aside at most 22 MiB of audio plus a
  twentieth of `buffer_size()`. That this count leaves nothing out is only tested.
- If `buffer_size()` is over 8 MiB, each pass is given the default in place of a smaller `tile_size`.
  Otherwise it's given the one that you asked for.

No proof covers running out of memory. `run` allocates as it goes, and the program stops with its buffer
half converted if that fails, so keep the recording's file until the result is saved.

In a program that imports the package, `stet prove` proves some of these claims again, and `stet prove
deps` proves them all. Each takes two or three minutes the first time. A build doesn't wait for that.

## What's only tested
- **That a job from floats to integers looks for overs in every kept channel, and in no dropped one.**
  untangle.tests and the random jobs below check that.
- **The sign of a zero, and a NaN's sign and payload, at another width.** These are compared with a plain
  version (fuzz/plain.stet).
- **That floats.stet's definition of a float's exact value is the processor's.** slow/every_word.sh, which
  the gate doesn't run, compares the conversions of every 32-bit float and integer.
- **A job's whole memory.** The sizes of the held blocks, ragged ends and scratch areas are proved, but no
  proof adds up what the code allocates. test/tile_memory.py holds over 250 jobs, of many shapes and
  with tiles from 1 byte up, to the 32 MiB and a sixteenth. test/memory.py measures jobs of about 250 MB in every
  shape from one channel to one frame, some of them with a huge `tile_size`. On four cores it allows
  32 MiB, plus the 64 bytes for each listed channel. test/large.sh allows 24 MiB for sixteen jobs on
  1 GiB. test/flip_memory.py holds 48 jobs that flip to the limit in bold.
- **Speed.** slow/square.py, which the gate doesn't run, compares a square recording with a longer one,
  slow/large_tile.py and slow/small_tile.py compare other tiles with the default, and slow/floats.py compares
  floats with integers.
- **The `action` that each of `job.steps` names,** the reason and the channel that `plan` gives for a
  refusal, the sizes in `BufferTooSmall`, and the messages.
- **The compiled code.** test/fuzz.sh compares 20,000 random jobs with the plain version on four cores,
  half of them without AVX-512. They have odd shapes and tile sizes, and samples that need rounding or
  are overs or NaNs. test/fuzz_flips.sh does the same for 10,000 jobs that flip. test/session.sh checks
  every sample of sixteen jobs and two refusals on up to 7.4 GB.
