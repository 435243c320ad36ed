# Notes

## Open questions
- **Which samples?** The spec only speaks of widths. The package takes little-endian signed integers
  of 16, 24 and 32 bits, and floats of 32 and 64. It refuses to turn integers into floats or back,
  since that needs a choice of scale and clipping that the spec doesn't make.
- **How should narrowing lose its bits?** It rounds to the nearest value, and adds no dither.
- **May a channel be kept twice?** The spec has reordering and dropping, but not copying, so that's
  refused. So is keeping no channel at all.
- **Must a shrinking step finish before a growing one starts?** I read the rule as being about order
  and room. When the layout changes too, each tile goes through all the steps in one pass, with its
  channels dropped before the rest are widened. It needs no more room than separate passes would.
- **How little is "a little memory"?** The spec gives no number. I hold every job to the limits under
  "Memory" in README.md. They let a recording of a few megabytes be set aside whole.
- **Should a large `tile_size` be obeyed for thousands of channels?** It is, since it buys speed there.
  With no real limit, 1 GiB of 8,192 channels takes 445 MiB more, where the default takes 10. The
  alternative is to cap the tile at a share of the recording, whatever the caller asks.
- **Should a job take all its memory before it starts?** It doesn't, so it can run out halfway. That
  ends the Stet program or task that holds the buffer, as running out at the start would. Taking it
  first would only save a buffer that a host in another language lends, and the package has no exports.

## Rules that must always hold
1. Each track that I keep has its own microphone's samples, in their original time order, however
   long the recording is.
2. If I convert there and back, without narrowing or dropping, I get every byte back.
3. Steps that shrink my data run before steps that grow it, so a buffer that can hold the recording
   before the job, and can hold it afterward, is enough.
4. My recording is never copied. A job needs only a little memory beside my buffer, however many
   channels or frames it has, unless I ask for large tiles of thousands of channels.
5. A job that's refused leaves my buffer as it was, and no job writes past the room that it asked for.
6. Changing the width doesn't change the level, and a loud sample never wraps around into a click.
7. A job that has started always finishes, unless memory runs out. It never panics with my only copy
   half converted.

## Other rules
- When an integer is narrowed, a tie rounds up, and a sample that would round past full scale stays at
  the largest value.
- A `:float64` that's too large for a `:float32` becomes an infinity. A NaN stays a NaN, and keeps its
  sign and as much of its payload as fits.
- When the result is smaller than the recording was, the bytes between the two sizes have no meaning.
  They may still hold audio from dropped channels.
- A recording may have no frames, but has at least one channel.
