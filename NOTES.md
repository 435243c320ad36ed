# Notes

## Rules that must always hold
1. Each track that I keep has its own microphone's samples, in their original time order, however
   long the recording is.
2. If I convert there and back, without narrowing or dropping, I get every byte back.
3. Steps that shrink my data run before steps that grow it, so a buffer that can hold the recording
   before the job, and can hold it afterward, is enough.
4. My recording is never copied. A job needs only a little memory beside my buffer, however many
   channels or frames it has, and however large a tile I ask for.
5. A job that's refused leaves my buffer as it was, and no job writes past the room that it asked for.
6. Changing the width doesn't change the level, and a loud sample never wraps around into a click.
7. A job that has started always finishes, unless memory runs out. It never panics with my only copy
   half converted.
8. The tile size never changes the audio that I get.

## Other rules
- "A little memory" means the limits under "Memory" in README.md. A recording of a few megabytes may be
  set aside whole.
- A tile size is an upper limit. A job uses a smaller tile when the default, or a larger one, would cost
  too much, and is never refused for its tile size. One that's under the default isn't cut to save memory.
- A job needn't take all its memory before it starts, so long as README.md warns that it can run out.
- Samples are signed integers of 16, 24 or 32 bits, or floats of 32 or 64. Narrowing rounds to the
  nearest value.
- Keeping a channel twice, or keeping none, is refused.
- Steps may share one pass, so long as that needs no more room than separate passes would.
- When an integer is narrowed, a tie rounds up, and a sample that would round past full scale stays at
  the largest value.
- A `:float64` that's too large for a `:float32` becomes an infinity. A NaN stays a NaN, and keeps its
  sign and as much of its payload as fits.
- When the result is smaller than the recording was, the bytes between the two sizes have no meaning.
  They may still hold audio from dropped channels.
- A recording may have no frames, but has at least one channel.
