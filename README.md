# untangle
Converts a huge multichannel recording between interleaved and one-track-after-another layouts, in
the buffer that it's already in.
