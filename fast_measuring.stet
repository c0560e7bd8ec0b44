// Works out a record's size in bytes by its plan. Like measuring.stet, it reads the input as if
// endless zeros came after it.

import ./integers { Encoding }
import ./lengths { find_zero, load_length, with_length }
import ./measuring { load_padded }
import ./plans { Head, Item, Plan, Prefix }

// Returns none for a record of more than 2^56 bytes, which is left to measuring.stet.
pub simd fn size_of(plan: Plan, input: [u8]) -> Size? {
  claim never allocates

  match plan {
    :fields(fields) => fields.stretch.size
    :items(items) => end_of_items(items, input, 0)
    :rows(head, row) => end_of_repeat(head.size(), count_of(head, input), row.stretch.size)
    :array(head, encoding) => end_of_repeat(head.size(), count_of(head, input), encoding.size)
    :sized_string(head, _) => end_of_repeat(head.size(), count_of(head, input), 1)
    :entries(head, key, length) => {
      key_size = key.size
      end_of_group(head, input, at => end_of_counted(length, input, at + key_size))
    }
    :group(head, items) => end_of_group(head, input, at => end_of_items(items, input, at))
    :several(plans) => {
      var at: Size = 0
      for part in plans {
        at = try Size.of(at + try size_of(part, input[min(at, input.size)..]))
      }

      at
    }
  }
}

inline fn end_of_items(items: [Item], input: [u8], start: Size) -> Size? {
  var at = start
  for item in items {
    at = try match item {
      :fields(fields) => Size.of(at + fields.stretch.size)
      :counted_string(length) => end_of_counted(length, input, at)
      :terminated_string => Size.of(if at < input.size { find_zero(input, at) + 1 } else { at + 1 })
    }
  }

  at
}

inline fn end_of_counted(length: Prefix, input: [u8], at: Int) -> Size? {
  end_of_repeat(at + length.size, length_at(length.encoding, input, at), 1)
}

inline fn end_of_group(head: Head, input: [u8], end_of_one: fn(Size) -> Size?) -> Size? {
  var at = head.size(), left = count_of(head, input)
  while left > 0 {
    end = try end_of_one(at)

    // If a repetition reads no input then the rest are just like it.
    if at >= input.size or end == at { return end_of_repeat(at, left, end - at) }
    at = end
    left -= 1
  }

  at
}

inline fn end_of_repeat(start: Int, count: u64, size: Size) -> Size? {
  Size.of(start + try Size.of(try count.checked_mul(u64(size))))
}

inline fn count_of(head: Head, input: [u8]) -> u64 {
  match head.count {
    :fixed(count) => count
    :field(field) => length_at(field.encoding, input, field.offset)
  }
}

inline fn length_at(encoding: Encoding, input: [u8], at: Int) -> u64 {
  if at + encoding.size <= input.size {
    return with_length(encoding, constant => load_length(constant, input, at))
  }

  if at >= input.size { 0 } else { u64(load_padded(encoding, input, at)) }
}
