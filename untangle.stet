// Converts a multichannel recording between interleaved and planar layouts, in the buffer that it's
// already in. The same job can reorder or drop channels, and widen or narrow samples.

pub module
