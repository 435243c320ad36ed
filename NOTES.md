# Notes

## Open questions
None.

## Rules that must always hold
1. Each track that I keep has its own microphone's samples, in their original time order, however
   long the recording is.
2. If I convert there and back, without narrowing or dropping, I get every byte back. That includes
   integers that go to floats that can hold them, and microphones that I flip.
3. Steps that shrink my data run before steps that grow it, so a buffer that can hold the recording
   before the job, and can hold it afterward, is enough.
4. My recording is never copied. A job needs only a little memory beside my buffer, however many
   channels or frames it has, and whatever tile I ask for.
5. A job that's refused leaves my buffer as it was, even if it's for an over in the last sample. No job
   writes past the room that it asked for.
6. Changing the width, or converting between integers and floats, doesn't change the level, and a loud
   sample never wraps around into a click, even when it's flipped.
7. A job that has started always finishes, unless memory runs out. It never panics with my only copy
   half converted.
8. The tile size never changes the audio that I get. The count of overs, and which is first, don't
   depend on it, the layout or the number of cores.
9. No over is clipped unless I allowed it for that very job. A reverse job allows it only if I ask,
   whatever the first job allowed.
10. A kept microphone is flipped if I listed it, and never otherwise, however the job reorders the
    channels.
11. A reverse job puts each microphone back in its place and the right way up, whether or not it may clip.

## Other rules
- "A little memory" means the limits under "Memory" in README.md. A recording that fits within them may
  be set aside whole. The copy that another language's bindings may make is outside rule 4, so long as
  README.md warns of it beside the limit.
- In a job whose room is over 8 MiB, a tile that's smaller than that job's default counts as the default.
  Apart from that, a tile size is an upper limit. A job uses a smaller tile when mine would cost too much,
  and is never refused for its tile size.
- A job needn't take all its memory before it starts, so long as README.md warns that it can run out.
- Samples are signed integers of 16, 24 or 32 bits, or floats of 32 or 64. Any kind converts to any
  other, and a float's full scale is 1.0.
- A change narrows unless the new kind holds every value of the old one, even if the size stays the same.
  Shrinking and growing go by bytes. Narrowing rounds to the nearest value.
- Keeping a channel twice, or keeping none, is refused. So is flipping one twice, or one that isn't
  there, even if the job would drop it. If both lists are wrong, the refusal is about the kept ones.
- A flipped sample is negated first, and then converted and rounded. So if the kind changes, the smallest
  integer becomes full scale, which is 1.0 as a float and the largest value as an integer, and isn't an over.
- Flipping a float changes only its sign. An integer zero becomes positive zero, even when it's flipped.
- Steps may share one pass, so long as that needs no more room than separate passes would.
- When a sample is narrowed to an integer, a tie rounds up, and one that would round past full scale stays
  at the largest value. When it's narrowed to a float, a tie goes to the even neighbor.
- In a job from floats to integers, the overs are the samples of kept channels that are above 1.0, below
  -1.0 or NaNs. No other job has any.
- Rule 2 doesn't give way when I allow clipping. So a job that keeps its kind of integer is always refused
  if a kept, flipped channel has the smallest integer.
- A refusal speaks of clipping only if allowing it would help.
- Any job may allow clipping, but that only changes one from floats to integers.
- A buffer that's too small is refused for that, whatever it holds.
- A `:float64` that's too large for a `:float32` becomes an infinity. A NaN stays a NaN, and keeps its
  sign and as much of its payload as fits.
- When the result is smaller than the recording was, the bytes between the two sizes have no meaning.
  They may still hold audio from dropped channels.
- A recording may have no frames, but has at least one channel.
