// The second of pack's two passes. It takes for granted that checking.stet has accepted the values,
// and that the output has the size that it worked out.

import ./steps { Extent, Step, Stretch }

pub inline fn write_record(steps: [Step], ints: [i128], edit output: [u8]) {
  var at = Extent {}
  for step in steps {
    match step {
      :stretch(stretch) => {
        end = Extent { bytes: at.bytes + stretch.size, ints: at.ints + stretch.ints.size }
        write_stretch(stretch, ints[at.ints..end.ints], edit output[at.bytes..end.bytes])
        at = end
      }
    }
  }
}

inline fn write_stretch(stretch: Stretch, ints: [i128], edit bytes: [u8]) {
  require bytes.size == stretch.size, ints.size == stretch.ints.size

  if stretch.has_padding { bytes.fill(0) }
  for i, field in stretch.ints { field.encoding.store(edit bytes, field.offset, ints[i]) }
}
