// Times one job in a buffer of just the size that it needs, and checks every sample of the result.
// KEPT is a number of channels, which are evenly spaced and kept in reverse order, or `all` for no
// change. TILE_SIZE is a number of bytes, or `default`.
import untangle { Layout, Recording, Sample, TileSize }
import ./signal { Signal }

const usage = "usage: job LAYOUT SAMPLE CHANNELS FRAMES NEW_LAYOUT NEW_SAMPLE KEPT TILE_SIZE"

fn main() -> u8 {
  arguments = Env.args().map(argument => "{argument}")
  (job, keep, tile_size) = parse(arguments) else {
    Log.line(usage)
    return 2
  }

  var buffer = List.filled(job.buffer_size(), u8(1))
  audio = Signal(job.from.sample, job.to.sample)
  audio.record(edit buffer[..job.from.size()], job.from)
  _ = audio.time(job, edit buffer, keep, tile_size)
  0
}

fn parse(arguments: [Text]) -> (untangle.Job, List<Int>?, TileSize?)? {
  [layout, sample, channels, frames, new_layout, new_sample, kept, tile] =
    arguments else return none
  from = try Recording.checked(
    try Layout.from_name(layout),
    try Sample.from_name(sample),
    try channels.to_int(),
    try frames.to_int(),
  )

  var keep: List<Int>? = none
  if kept != "all" {
    count = try Size.of(try kept.to_int())
    keep = List.filled_by(count, i => from.channels - 1 - i * (from.channels / count))
  }

  (
    untangle.plan(from, try Layout.from_name(new_layout), keep, try Sample.from_name(new_sample)),
    keep,
    if tile == "default" { none } else { some(try TileSize.of(try tile.to_int())) },
  )
}
