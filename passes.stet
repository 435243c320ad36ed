// Chooses the passes over the buffer that carry out a job, and runs them. A change of layout can
// take each tile through the job's other steps too, so there may be fewer passes than steps.
// chains.stet says why a job has both.

import ./chains { Chain, Conversion, fit_in, grows, lead_between, shrink_first }
import ./grid { Count, lines_up, many_channels, suits_a_grid }
import ./model { can_convert, conversions_join, converted_in_front, is_converted, source_of }
import ./recordings { Recording }
import ./repack { max_repack_batch_size }
import ./samples { narrows }
import ./tiles

// Picking from frames is slow, and only pays if it leaves at most one channel in this many.
const sparse_share = 16

// The first four drop and reorder channels, so a job has at most one of them.
pub table PassKind | picks: Bool {
  pick_channels    | true
  pick_tracks      | true
  separate         | true
  interleave       | true
  resize           | false
  swap_layout      | false  // This changes nothing else.
}

pub data Pass { kind: PassKind, from: Recording, to: Recording }

Pass is Conversion {
  Kind = PassKind
  fn new(kind: PassKind, from: Recording, to: Recording) -> Pass { Pass { kind, from, to } }
  spec fn before(self) -> Recording { @from }
  spec fn after(self) -> Recording { @to }
}

// picks says whether any channel is dropped or reordered. Tests pass a smaller limit as many.
pub fn passes_between(
  from: Recording,
  to: Recording,
  picks: Bool,
  many: Size = many_channels,
) -> List<Pass> {
  require to.frames == from.frames
  require to.channels <= from.channels, picks or to.channels == from.channels
  require many <= many_channels

  claim carry_out(result, from, to, picks)

  picked = Recording { ..to, sample: from.sample }
  narrowed = if narrows(from.sample, to.sample) { to.sample } else { from.sample }

  var passes = Chain<Pass>.new(from)
  match (from.layout, to.layout) {
    (:interleaved, :interleaved) => if picks {
      passes.add(:pick_channels, Recording { ..to, sample: narrowed })
    }
    (:planar, :planar) => if picks { passes.add(:pick_tracks, picked) }
    _ if from.channels == 1 or from.channels > max(from.frames, many) => {
      is_sparse = picks and to.channels <= from.channels / sparse_share
      if picks and (from.layout == :planar or is_sparse) {
        kind = if from.layout == :planar { PassKind.pick_tracks } else { PassKind.pick_channels }
        passes.add(kind, Recording { ..picked, layout: from.layout })
      }

      if narrowed != passes.now.sample {
        passes.add(:resize, Recording { ..passes.now, sample: narrowed })
      }

      passes.add(:swap_layout, Recording { ..passes.now, layout: to.layout })
      if picks and to.layout == :planar and not is_sparse {
        passes.add(:pick_tracks, Recording { ..to, sample: narrowed })
      }
    }
    (:interleaved, :planar) => passes.add(:separate, if lines_up(from, to) { to } else { picked })
    (:planar, :interleaved) => {
      if not lines_up(to, from) and narrowed != from.sample {
        passes.add(:resize, Recording { ..from, sample: narrowed })
      }

      passes.add(:interleave, if lines_up(to, passes.now) { to } else { picked })
    }
  }

  if passes.now != to { passes.add(:resize, to) }
  passes.conversions
}

// The passes lead from one recording to the other, shrink it first, and need no more room than the
// larger of the two. One pass can drop and widen, and it then widens only the samples that it
// keeps.
pub spec fn carry_out(passes: [Pass], from: Recording, to: Recording, picks: Bool) -> Bool {
  lead_between(passes, from, to)
    and shrink_first(passes)
    and fit_in(passes, max(from.size(), to.size()))
    and (every pass in passes { is_possible(pass) and is_whole_change(pass, from, to) })
    and (if picks {
      any pass in passes { pass.kind.picks }
    })
    and every later in 0..passes.size {
      every earlier in 0..later {
        not (passes[earlier].kind.picks and passes[later].kind.picks)
      }
    }
}

// A pass that picks channels or changes the kind of sample does all of that, so nothing is rounded
// twice.
spec fn is_whole_change(pass: Pass, from: Recording, to: Recording) -> Bool {
  (pass.to.sample == pass.from.sample
      or (pass.from.sample == from.sample and pass.to.sample == to.sample))
    and if pass.kind.picks {
      pass.from.channels == from.channels and pass.to.channels == to.channels
    }
}

// Says what each kind of pass can do to a recording.
spec fn is_possible(pass: Pass) -> Bool {
  Pass { kind, from, to } = pass
  layouts = (from.layout, to.layout)
  to.frames == from.frames
    and (if kind.picks { to.channels <= from.channels } else { to.channels == from.channels })
    and match kind {
      :pick_channels => layouts is (:interleaved, :interleaved) and not grows(pass)
      :pick_tracks => layouts is (:planar, :planar) and to.sample == from.sample
      :separate => layouts is (:interleaved, :planar) and lines_up(from, to) and suits_a_grid(from)
      :interleave =>
        layouts is (:planar, :interleaved) and lines_up(to, from) and suits_a_grid(from)
      :resize => to.layout == from.layout
      :swap_layout => to.layout != from.layout and to.sample == from.sample
    }
}

fn room_for(pass: Pass) -> Size { max(pass.from.size(), pass.to.size()) }

// The channels that this pass keeps, of a job that keeps these.
spec fn Pass.share_of(self, keep: [Size]?) -> [Size]? {
  if @kind.picks { keep } else { none }
}

// keep is none if every channel stays where it is. allowance is the most audio that a change of
// layout may set aside.
pub fn Pass.run(self, edit buffer: [u8], keep: [Size]?, tile_size: Count, allowance: Size) {
  proved require is_possible(self), can_convert(@from, @to, @share_of(keep))
  proved require 0 < @from.frames, room_for(self) <= buffer.size
  claim never panics
  claim terminates
  claim is_converted(old buffer, @from, buffer, @to, @share_of(keep))

  // A pass can only reach the bytes that it has claimed room for.
  size = room_for(self)
  edit room = buffer[..size]
  batch_size = min(tile_size, max_repack_batch_size)
  match @kind {
    :pick_channels => repack.pick_channels(edit room, @from, @to, listed(keep, @from), batch_size)
    :pick_tracks => repack.pick_tracks(edit room, @from, listed(keep, @from), batch_size)
    :separate => tiles.separate(edit room, @from, @to, listed(keep, @from), tile_size, allowance)
    :interleave =>
      tiles.interleave(edit room, @from, @to, listed(keep, @from), tile_size, allowance)
    :resize => repack.resize(edit room, @from, @to, batch_size)
    :swap_layout => tiles.swap_layout(edit room, @from, tile_size, allowance)
  }

  prove is_converted((old buffer)[..size], @from, room, @to, @share_of(keep))
  proof converted_in_front(old buffer, @from, buffer, @to, @share_of(keep), size)
}

fn listed(keep: [Size]?, from: Recording) -> List<Size> {
  proved require from.channels <= 1 << 48
  claim never panics
  claim result.size == (keep?.size else from.channels)
  claim every i, channel in result { channel == source_of(keep, i) }

  if keep is some(channels) { return copy channels }
  List.filled_by(from.channels, channel => Size(channel))
}

// Runs the passes of a job, in a buffer that has just enough room for it.
pub fn run_all(
  edit buffer: [u8],
  passes: [Pass],
  keep: [Size]?,
  tile_size: Count,
  allowance: Size,
  ends: ProofOnly<(Recording, Recording)>,
) {
  spec from = ends.0
  spec to = ends.1
  proved require carry_out(passes, from, to, keep is not none), can_convert(from, to, keep)
  proved require 0 < from.frames, buffer.size == max(from.size(), to.size())
  claim never panics
  claim terminates
  claim is_converted(old buffer, from, buffer, to, keep)

  spec var now = from
  spec var has_picked = false
  for i, pass in passes {
    invariant now == (if i == 0 { from } else { passes[i - 1].to })
    invariant has_picked == any done in 0..i { passes[done].kind.picks }
    invariant can_convert(from, now, if has_picked { keep } else { none })
    invariant is_converted(old buffer, from, buffer, now, if has_picked { keep } else { none })

    spec before = buffer
    pass.run(edit buffer, keep, tile_size, allowance)
    proof conversions_join(
      old buffer,
      from,
      before,
      now,
      buffer,
      pass.to,
      if has_picked { keep } else { none },
      pass.share_of(keep),
    )
    spec now = pass.to
    spec has_picked = has_picked or pass.kind.picks
  }
}
