// Packs two weather reports, and then receives them as if from a socket. The receiver never reads
// past the end of a report, so it would never wait for bytes that aren't coming.

import codec
import packing { Template }

// A station's number and name, and then its readings, in tenths of a degree.
const report_layout = "station:u16 name:str8 count:u8 (hour:u8 tenths:i16)[count]"

// The sender chooses the counts, so a receiver decides how much it's willing to hold.
const max_report_size = 256

type StreamError = ended_early | report_too_large

fn main() {
  report = packing.compile(report_layout)

  var buffer = [u8(0); 64], size = 0
  size += report.pack([7, 2, 6, -15, 12, 42], ["Harbor"], edit buffer[size..])
  size += report.pack([9, 1, 6, 3], ["Pier"], edit buffer[size..])
  Console.print("sent {codec.hex(buffer[..size])}")

  // 40,000 doesn't fit in an i16, so nothing is written.
  _ = report.pack([9, 1, 6, 40_000], ["Pier"], edit buffer[size..]) catch e {
    Console.print("refused: {e}")
  }

  var at = 0
  while at < size {
    bytes = receive(report, buffer[at..size])
    at += bytes.size
    print_report(report, bytes)
  }
}

// Takes one record from the front of the stream.
fn receive(template: Template, stream: [u8]) -> List<u8> {
  var bytes = List<u8>()
  loop {
    more = template.needed(bytes)
    if more == 0 { return bytes }
    if bytes.size + more > max_report_size { fail StreamError.report_too_large }

    Console.print("  reading {more.with_noun("more byte", "more bytes")}")
    bytes.extend(stream.slice(bytes.size, bytes.size + more) else fail StreamError.ended_early)
  }
}

fn print_report(report: Template, bytes: [u8]) {
  // Every integer takes at least a byte, so this is room enough.
  var ints = [i128(0); max_report_size], strings: [[u8]; 1] = [[]]
  record = report.unpack(bytes, edit ints, edit strings)

  Console.print("station {ints[0]}, {strings[0].utf8_lossy()}")
  for reading in ints[2..record.ints].chunks(2) {
    Console.print("  {reading[0]}:00 {(F64(reading[1]) / 10.0).to_fixed(1)} C")
  }
}
