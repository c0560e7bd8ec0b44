// Loops over one integer field in every repetition of a stretch.
//
// The field is at the start of `bytes`, and again every `stride` bytes. Its values are the first of
// `ints`, and every `width` after that.

import ./integers { Encoding }

pub fn load_column(encoding: Encoding, bytes: [u8], stride: Size, edit ints: [i128], width: Size) {
  require width > 0

  encoding.as_constant(constant => {
    if width == 1 and stride == constant.size and bytes.size == ints.size * constant.size {
      // A plain array needs no bounds checks.
      for i in 0..ints.size { ints[i] = constant.load(bytes, i * constant.size) }
      return
    }

    var i = 0, at = 0
    while i < ints.size {
      ints[i] = constant.load(bytes, at)
      i += width
      at += stride
    }
  })
}

pub fn store_column(encoding: Encoding, edit bytes: [u8], stride: Size, ints: [i128], width: Size) {
  require width > 0

  encoding.as_constant(constant => {
    if width == 1 and stride == constant.size and bytes.size == ints.size * constant.size {
      for i, value in ints { constant.store(edit bytes, i * constant.size, value) }
      return
    }

    var i = 0, at = 0
    while i < ints.size {
      constant.store(edit bytes, at, ints[i])
      i += width
      at += stride
    }
  })
}
