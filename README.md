# untangle
Converts a huge multichannel recording between the interleaved layout, with one sample from each
microphone in turn, and the planar one, with one whole track after another. It works in the buffer
that the recording is already in, and the same job can reorder or drop channels, and widen or narrow
samples.

Add it to a program with `stet add path/to/untangle audio/untangle`.

```stet
import audio/untangle { Recording }

fn main() {
  // Three frames of three channels. Each pair of characters is one 16-bit sample.
  var buffer = copy "a1b1c1a2b2c2a3b3c3".bytes
  session = Recording { layout: :interleaved, sample: :int16, channels: 3, frames: 3 }

  job = untangle.plan(session, :planar, keep: [2, 0])
  job.run(edit buffer)

  Console.print(buffer[..job.to.size()].utf8_lossy())  // c1c2c3a1a2a3
  Console.print(buffer.chunk(1, job.to.track_size()).utf8_lossy())  // a1a2a3
}
```

| Call | What it does |
|-|-|
| `Recording { layout, sample, channels, frames }` | Describes a recording. For counts from a file, use `Recording.checked`, which returns none if they're impossible. |
| `plan(from, layout, keep:, sample:)` | Checks and plans a job. `keep` lists the result's channels in their new order, counting from 0. Leave out `keep` or `sample` for no change. |
| `job.buffer_size()` | The room that the job needs, which is the size before or after, whichever is larger. If memory is tight, make the buffer this large before you read the recording into it. |
| `job.run(edit buffer)` | Converts the recording at the start of the buffer. The result is its first `job.to.size()` bytes. |
| `job.reversed()` | The job that restores every byte, or none if this one drops or narrows. |
| `job.steps` | What the job will do, with the recording before and after each step. `run` may take each tile through several steps in one pass. |

Samples are little-endian: `:int16`, `:int24` and `:int32`, which are signed, and `:float32` and
`:float64`. Narrowing rounds to the nearest value, with no dither. Integers and floats aren't
converted to each other. A buffer holds a usable recording before and after `run`, but not during it.

demo/main.stet is a longer example, which drops, widens and goes back.

## How it works
1. Tiles of about 128 KiB are taken from the four quarters of the recording in turn, and transposed
   through a scratch area. Channels are dropped, and samples resized, on the way. Each kept track's
   block is parked where an earlier tile was, in the part of the buffer that it will end up in.
2. Whole blocks are moved along permutation cycles to their final places. No cycle leaves its part of
   the buffer, so the parts can be worked on side by side.
3. The ragged ends, which no block covers, were saved beforehand and are written last.

Interleaving takes those steps in reverse. Both passes use up to four cores, and are mostly limited by
the speed of memory. grid.stet has the details. A change of width takes a pass of its own if the layout
stays the same, or if a frame's size isn't a multiple of the planar sample's width.

On four cores, changing the layout of five minutes of 64-channel, 24-bit, 96 kHz audio (5.5 GB) took
0.55 seconds, and 18 GiB of it took about 2.5. A job's scratch memory is usually 10 to 20 tiles, and a
bit or two for each block, which came to 3 MiB for the five minutes.

More channels make the blocks smaller, because a tile is never larger than `run`'s `tile_size`, or
than one frame if that's more. With 1,021 channels, 18 GiB took 6.5 seconds. For thousands, pass a
larger `tile_size`. With tens of thousands, scratch memory can reach a hundred tiles or more.

To time your own machine, on a range of jobs in 2,048 MiB, or on a day's work in 6.9 GB:

    stet build bench/main.stet -o tmp/bench && tmp/bench 2048
    stet build bench/session.stet -o tmp/session && tmp/session

## What's proved
- In every job's list of steps, dropping and narrowing come before widening. The steps lead from your
  recording to one with the layout, sample and number of channels that you asked for, and none has a
  result larger than `buffer_size()`.
- `plan` refuses exactly the jobs that keep no channel, keep one twice, name one that isn't there, or
  mix integers and floats.
- `run` refuses exactly the buffers that are too small, and leaves those as they were. It never changes
  a byte past `buffer_size()`.
- `reversed` gives a job exactly when nothing was dropped or narrowed.
- Widening one integer sample keeps its level exactly, and narrowing it again restores it. Narrowing
  gives the nearest value that there is, so it never wraps around.

## What's only tested
The code that carries out the steps isn't proved, and nor is the way that it combines them into one
pass. That each track has the right samples in time order, that the channels are in the order you asked
for, and that there and back restores every byte, are tested against a plain version (plain.tests) and
the original bytes. The tests try every kind of job, every short length, and random ones. Float
conversion, and resizing many samples at once, are tested in the same way. With vectors and threads,
test/large.sh checks every sample of sixteen jobs on 1 GiB, and their memory, and test/session.sh checks
every sample of ten on up to 6.9 GB. Indexes that the compiler can't prove safe are checked at run time.
