# Reviews
Each review describes the code at its own commit. The owner has since decided items 1, 2 and 4 of the first,
and 1 and 3 of the second. README.md says what holds today.

## January 2027, at 7b569a0
**No bug was found.**

### What was tried
- About 470,000 random jobs, of up to about 2^27 samples, were compared with a separate model in C that
  uses the processor's floats. They mixed every layout and kind with dropping, reordering and flipping, and
  had ties, full scale, NaNs, an over in the last sample, no frames, and tiles from 1 byte to 2^56. They ran
  on 1, 3, 4 and 16 threads, and some without AVX-512. Every sample, count of overs, refusal and reverse
  job agreed. A buffer that was a byte short was untouched, and so were the bytes past a job's room.
- Every sample was right in flipping trips, there and back, on 18 GiB and on a track of over 2^32 frames.
- About 1,800 jobs of up to 18 GiB were timed and measured, some with lists of 8 million channels. With the
  default tile or a larger one, the worst took 83% of the memory limit. The slowest was README.md's square.
- The extreme counts and channel numbers were refused or handled, with the right messages.
- In a new program that added the package, README.md's three examples print what they say, and
  `stet prove`, `stet prove deps` and `stet release` pass.

### For the owner to decide
Each of these is as README.md or NOTES.md says, but could hurt a user. The likeliest is first.
1. **A take that hit negative full scale can't be flipped as its own kind.** Flipping the 16-bit track
   (100, -32768) fails with "the job would clip 1 over", even with clipping allowed, and the message doesn't
   say that another kind would work. As `:int24`, that sample becomes 8,388,607, a step short, and 0 overs
   are reported. This is the open question in NOTES.md.
2. **To clip on the way back, you have to renumber `keep` and `flip` by hand,** since `reversed` never clips.
   The 16-bit frame (100, 200) went to `:float32` with `keep: [1, 0], flip: [0]`. Planning the way back with
   clipping and the same lists gave (-100, -200), since the flipped microphone was by then channel 1.
   README.md's example of clipping has neither list, so it doesn't show this.
3. **Running out of memory stops the program with the buffer partly changed.** With 300 KB to spare, a job
   that separated, narrowed and flipped 64 channels stopped with the flip done and nothing else.
4. **A tile just under the default can take more memory than the default.** Separating 770 frames of 8,184
   `:float64` channels (48 MiB) took 24 MiB beside the buffer with a `tile_size` of 524,288, and 43 MiB with
   524,287. That's nearly a copy, and is over the 35 MiB that the default is held to.
5. **Dropped audio stays in the buffer, past the result.** Keeping channel 0 of `a1b1a2b2` leaves
   `a1a2a2b2`, so a caller who saves the whole buffer saves some of the dropped microphone.
6. **A `:float64` of 1e39 becomes an infinity as a `:float32`,** with no refusal and 0 overs.

### What's called proved
README.md said too much in two places, where a claim uses the same helper as the code that it checks. Each
slip below was made in a scratch copy, and all 683 claims were still proved. The committed code has neither.
- **Which channels are searched for a float's overs** (`Job.scan`). If only the flipped ones are, the
  others' overs are clipped without being allowed or counted. Eight tests catch that.
- **The sum of the audio that's set aside** (`set_aside_size`). If it's 0 for a recording that's too short
  for any round, a huge `tile_size` gets all of a 128 MiB recording copied.

## January 2027, second review, at 6c558d0
**No bug was found.** This review looked at other builds, other hosts and callers that run at once.

### What was tried
- **Other builds.** 45,000 new jobs from fuzz/main.stet passed as a release, with `--dev`, with `--min`, as
  Wasm and as JavaScript. The four scripts in slow/ pass. Arm, Mac and Windows weren't tried, since their
  runtimes weren't installed.
- **A host in C.** 80,000 random jobs, from eight threads at once with 128 KiB of stack each, matched a new
  model. Their buffers were unaligned or touched unreadable pages, and were read-only if the job was to be
  refused. The host had set any rounding mode, and often flush-to-zero or float traps, and its floats included
  subnormals. 10,000 more were right when two in three threads couldn't be started. Valgrind found no leak
  or bad access in 300.
- **One job shared by several callers,** in parallel loops, on several cores, in tasks, and on neighboring
  parts of one buffer, gave the same bytes as it did alone. So did a job that ran past its task's deadline.
- **Memory.** About 700 jobs with tiles under the default kept to the sizes that README.md lists for any tile,
  given 12 MiB for the program itself. About 3,000 with the default or a huge tile, over a third of them on 64
  threads, took at most 80% of the limit in bold.
- **Time.** Flipping every channel while changing the layout, with 2 to 2^20 channels of each kind, took at
  most about a second for each GiB. Planning with a million evenly spaced channels took about 0.1 seconds at
  any of nine spacings. Separating 512 frames of 64 channels, over and over, took 9 microseconds each time.
- **`job.steps`** named the right action for every pair of layouts and kinds, with and without picking. A
  caller can't edit a `Job`'s `from`, `steps` or `allows_clipping`, or build one by hand.

### For the owner to decide
None of these is a fault in the package, but each could surprise a user. The six above still stand.
1. **Called from Python or through Wasm, the recording is copied,** by the code that Stet generates for the
   host. Through an exported function that calls `run`, a 732 MiB `bytearray` took 734 MiB more. JavaScript and
   Wasm stop on a buffer of over 2 GiB, and leave it as it was. README.md only describes callers in Stet, and
   doesn't warn of this.
2. **A caller's limit on CPU time stops a job partway.** In `tasks.isolated` with `cpu: :total(50ms)`, a job was
   stopped while it moved blocks. Rule 7 in NOTES.md, and README.md, name only running out of memory.
3. **A tiny tile is accepted, and can take minutes where the default takes seconds.** With a `tile_size` of 1,
   reversing the order of three `:int32` tracks (88 MiB) took about 9 seconds, or 110 for each GiB. So take care
   that a tile of "1" isn't meant as one megabyte.
4. **A development build is about 35 times as slow.** bench/session.stet's ten jobs took 56 seconds with
   `--dev`, and 1.5 without. README.md's times don't say that they need an optimized build.
