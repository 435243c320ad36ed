# Notes

## Open questions
None.

## Rules that must always hold
1. Each track that I keep has its own microphone's samples, in their original time order, however
   long the recording is.
2. A kept microphone is flipped if I listed it, and never otherwise, however the job reorders the
   channels. A reverse job puts each one back in its place and the right way up, whether or not it may
   clip. So if I convert there and back, without narrowing or dropping, I get every byte back, even by
   way of floats. This doesn't give way when I allow clipping: a flip that couldn't be undone is refused.
3. Steps that shrink my data, counted in bytes, run before steps that grow it. So a buffer that can hold
   the recording before the job, and can hold it afterward, is enough. No job writes past that room.
4. My recording is never copied, unless it's small enough to fit within the limits under "Memory" in
   README.md. A job keeps to those however many channels or frames it has, and whatever tile I ask for.
   The copy that another language's bindings may make is outside this rule, so long as README.md warns
   of it beside the limit.
5. A job that's refused leaves my buffer as it was, even if it's for an over in the last sample. One that
   has started always finishes, and never panics with my only copy half converted. Only running out of
   memory, or my own limit on CPU time, may stop it, and README.md has to warn of those.
6. Changing the width, or converting between integers and floats, doesn't change the level, and a loud
   sample never wraps around into a click, even when it's flipped.
7. The tile size never changes the audio that I get, and never gets a job refused. The count of overs, and
   which is first, don't depend on it, the layout or the number of cores.
8. No over is clipped unless I allowed it for that very job. A reverse job allows it only if I ask,
   whatever the first job allowed.

## Other rules
- If `keep` and `flip` are both wrong, the refusal is about the first wrong thing in `keep`. Flipping a
  channel twice is refused even if the job would drop it.
- Any job may allow clipping, but that only changes one from floats to integers. A refusal speaks of
  clipping only if allowing it would help.
- At another width of float, a NaN keeps its sign and as much of its payload as fits, and a tie goes to
  the even neighbor.
- A recording may have no frames.
