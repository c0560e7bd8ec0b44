// Works out how large a record is from as much of it as has arrived.

import ./steps { Extent, Step }

// Returns the extent of the shortest record that agrees with the input.
pub fn measure(steps: [Step], _input: [u8]) -> Extent {
  var at = Extent {}
  for step in steps {
    match step {
      :stretch(stretch) => {
        at.bytes += stretch.size
        at.ints += stretch.ints.size
      }
    }
  }

  at
}
