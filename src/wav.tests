import ./sounds { bad_files, chunk, format_chunk, from_hex, Header, riff, tag_chunk, wav_file }

// A file that arrives `step` bytes at a time.
type Arriving { rest: List<u8>, step: Size, has_ended: Bool = false }

fn Arriving.next(edit self) -> List<u8>? {
  expect not @has_ended  // A request's body can't be asked for more after its end.
  @has_ended = @rest.is_empty()
  if @has_ended { return none }
  later = @rest.split_off(min(@step, @rest.size))
  replace(edit @rest, later)
}

fn read_from(edit body: Arriving) -> (Shape, List<u8>) {
  var reader = Reader.open(() => body.next()), samples = List<u8>()
  while reader.next(() => body.next()) is some(piece) { samples.extend(piece) }
  expect body.has_ended and samples.size == reader.shape.sample_bytes()
  (reader.shape, samples)
}

fn read_file(file: [u8], step: Size = 1_000) -> (Shape, List<u8>) {
  var body = Arriving { rest: file, step }
  read_from(edit body)
}

fn is_refused(file: [u8], step: Size = 1_000) -> Bool {
  var body = Arriving { rest: file, step }
  _ = read_from(edit body) catch e {
    expect body.has_ended and e.status == 400 and e.client_code() == "bad_audio"
    return true
  }

  false
}

fn counting(size: Size) -> List<u8> { List.filled_by(size, at => u8(at + 1)) }

test "each accepted format is read, whatever its tags and however it arrives" {
  (tag, bits) = each((1, 16), (1, 24), (3, 32))
  (channels, rate, step) = (each(1, 2), each(8_000, 192_000), each(1, 7, 1_000))
  header = Header {
    tag: u16(tag),
    channels: u16(channels),
    rate: u32(rate),
    bits: u16(bits),
    is_extensible: each(false, true),
  }

  samples = counting(3 * channels * bits / 8)
  expected = (Shape { format: Format { rate, channels, bits }, frames: 3 }, samples)
  tagged = riff([
    chunk("JUNK", "data!"),
    format_chunk(header),
    tag_chunk("wsola"),
    chunk("data", samples),
    chunk("id3 ", "odd"),
    chunk("none", ""),
  ])
  expect read_file(wav_file(samples, header), step) == expected
  expect read_file(tagged, step) == expected
  expect read_file(concat([tagged, "TAGwsola"]), step) == expected
  for size in 0..tagged.size { expect is_refused(tagged[..size], step) }
}

test "a file that's made for a listener has a plain header" {
  (tag, bits) = each((1, 16), (1, 24), (3, 32))
  (channels, rate, frames) = (each(1, 2), each(8_000, 192_000), each(1, 2, 3))
  shape = Shape { format: Format { rate, channels, bits }, frames }
  header = Header { tag: u16(tag), channels: u16(channels), rate: u32(rate), bits: u16(bits) }
  expected = wav_file(counting(frames * channels * bits / 8), header)
  expect shape.header() == expected[..44] and shape.file_size() == expected.size
}

test "the last pad byte may be left out, if the header doesn't count it" {
  padded = wav_file(counting(3), Header { bits: 24 })
  var bare = copy padded[..padded.size - 1]
  expect is_refused(bare)

  bare[4] -= 1
  expect read_file(bare) == read_file(padded)
}

test "a plain format chunk may end with the size of its extension" {
  longer = chunk("fmt ", from_hex("0300 0100 80bb0000 00ee0200 0400 2000 0000"))
  expect read_file(riff([longer, chunk("data", counting(8))])).0.frames == 2
}

test "any other file is refused" {
  for file in bad_files() { expect is_refused(file) }

  is_extensible = each(false, true)
  others = [
    Header { rate: 192_001 },
    Header { channels: 0 },
    Header { channels: 3 },
    Header { bits: 0 },
    Header { bits: 32 },
    Header { tag: 3, bits: 16 },
    Header { tag: 3, bits: 64 },
    Header { tag: 2 },
  ]
  for header in others {
    expect is_refused(wav_file(counting(24), Header { ..header, is_extensible }))
  }

  expect is_refused(wav_file(counting(6), Header { channels: 2, is_extensible }))
}

test "a file needs one format chunk, and then one data chunk" {
  (format, samples) = (format_chunk(), chunk("data", counting(4)))
  wrong: List<List<List<u8>>> = [
    [],
    [format],
    [samples],
    [samples, format],
    [format, format, samples],
    [format, samples, format],
    [format, samples, samples],
    [chunk("fmt ", format[8..22]), samples],
    [chunk("fmt ", format_chunk(Header { is_extensible: true })[8..46]), samples],
    [format, samples, copy tag_chunk("wsola")[..14]],
  ]
  for chunks in wrong { expect is_refused(riff(chunks)) }
}

// Bytes 36 and 37 are the extension's size, and 40 to 43 say which speakers to use.
test "a file is refused if any byte that describes its samples is wrong" {
  good = wav_file(counting(6), Header { bits: 24, is_extensible: true })
  for at in 0..good.size - 6 {
    var damaged = copy good
    damaged[at] ^= 4
    expect is_refused(damaged) == (at is not 36 | 37 | 40..=43)
  }
}

// `read_from` also checks that the samples are as long as the shape says.
test "a damaged file is read or refused, however it arrives" (damage: List<(u8, u8)>) {
  var file = riff([format_chunk(), tag_chunk("a"), chunk("data", counting(8)), tag_chunk("b")])
  for (at, byte) in damage.first_items(3) { file[at % file.size] = byte }
  if is_refused(file) {
    expect is_refused(file, 1)
  } else {
    expect read_file(file, 1) == read_file(file)
  }
}
