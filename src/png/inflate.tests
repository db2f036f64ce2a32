import codec
import ./deflate { Compressor }

// These three streams were made by zlib, and have one kind of block each.
const stored = "7801010400fbff666172650408019f"
const fixed = "78014b4c4a4e444500417c06e5"
const dynamic = """
  78da4592cb11033108435bd90272b031182827876c01e9ff9064c67a39c1c842e2e3fbf97e5de371ddbf384ff4135bf8
  3e89c54996101767aba8a43207ba06e68e26ea8d3cfa166025de32c79d4ef170072bf1c2541b29bd8dc7064b78496da1
  d77834be96824c53443345296b7a4fa3cfa43b79edb194e19f5bbc0ad5f6428f859a1e6d729cc952066683058025bca2
  b6d15b5ccaff5729e6597c80afc80756fd9b63
  """

fn unhex(text: Str) -> List<u8> {
  codec.from_hex(text.replace("\n", "")) else panic("that's hex")
}

fn fares() -> Text { List.filled_by(60, i => "fare {i * i % 997}, ").join("") }

test "zlib's own streams are read" {
  expect inflate(unhex(stored), 4) == "fare".bytes
  expect inflate(unhex(fixed), 18) == "abcabcabcabcabcabc".bytes
  expect inflate(unhex(dynamic), fares().size) == fares().bytes
}

test "a stream of the wrong size is refused" {
  expect inflate(unhex(stored), each(3, 5)) fails Damaged {}
  expect inflate(unhex(fixed), each(2, 17, 19, 1 << 50)) fails Damaged {}
}

test "a stream that's cut short is refused" {
  stream = unhex(dynamic)
  for size in 0..stream.size {
    expect inflate(stream[..size], fares().size) fails Damaged {}
  }
}

test "a changed byte is refused, or makes no difference" (position: u8, byte: u8) {
  var stream = unhex(dynamic)
  stream[Int(position) % stream.size] = byte
  output = inflate(stream, fares().size) catch _ { return }
  expect output == fares().bytes
}

fn round_trip(pieces: [List<u8>]) -> List<u8> {
  var stream = Compressor.new()
  for piece in pieces { stream.add(piece) }
  inflate(stream.finish(), pieces.sum(piece => piece.size))
}

test "inflating undoes our compressor" (pieces: List<List<u8>>) {
  expect round_trip(pieces) == pieces.join([])
}

test "runs of every length survive, and so does every byte" {
  runs = List.filled_by(530, length => List.filled(length, u8.wrap(length)))
  expect round_trip(runs) == runs.join([])
  expect round_trip([runs.join([])]) == runs.join([])
}
