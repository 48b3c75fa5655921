// Makes WAV files for the tests, without any help from wav.stet.
import codec

// What a format chunk says. The tag is 1 for whole numbers, and 3 for floating point.
pub data Header {
  tag: u16 = 1,
  channels: u16 = 1,
  rate: u32 = 48_000,
  bits: u16 = 16,
  is_extensible: Bool = false,
}

pub fn from_hex(text: Str) -> List<u8> {
  codec.from_hex(text.replace(" ", "")) else panic("it isn't hex")
}

pub fn chunk(id: Str, contents: [u8]) -> List<u8> {
  concat([id, u32(contents.size).le_bytes(), contents, List.filled(contents.size % 2, u8(0))])
}

pub fn riff(chunks: [List<u8>]) -> List<u8> {
  contents = concat(["WAVE", chunks.join([])])
  concat(["RIFF", u32(contents.size).le_bytes(), contents])
}

pub fn format_chunk(header: Header = Header {}) -> List<u8> {
  frame_bytes = header.channels * header.bits / 8
  var fields = List<u8>()
  fields.put_le16(if header.is_extensible { 0xfffe } else { header.tag })
  fields.put_le16(header.channels)
  fields.put_le32(header.rate)
  fields.put_le32(header.rate * frame_bytes)
  fields.put_le16(frame_bytes)
  fields.put_le16(header.bits)
  if header.is_extensible {
    fields.put_le16(22)
    fields.put_le16(header.bits)
    fields.put_le32(4)
    fields.put_le16(header.tag)
    fields.extend(from_hex("0000 0000 1000 800000aa00389b71"))
  }

  chunk("fmt ", fields)
}

pub fn tag_chunk(name: Str) -> List<u8> { chunk("LIST", concat(["INFO", chunk("INAM", name)])) }

pub fn wav_file(sample_bytes: [u8], header: Header = Header {}) -> List<u8> {
  riff([format_chunk(header), chunk("data", sample_bytes)])
}

pub fn samples_16(samples: [u16]) -> List<u8> {
  samples.flat_map(sample => copy sample.le_bytes()[..])
}

// Files that an upload has to refuse: not WAV, in another format, without a frame, or cut short.
pub fn bad_files() -> List<List<u8>> {
  twelve = List.filled(12, u8(1))
  [
    [],
    concat(["ID3", from_hex("04000000000000 fffb9064"), List.filled(413, u8(0))]),
    wav_file(twelve, Header { bits: 8 }),
    wav_file(twelve, Header { bits: 32 }),
    wav_file(twelve, Header { channels: 6 }),
    wav_file(twelve, Header { rate: 7_999 }),
    wav_file([]),
    wav_file(twelve[..3]),
    copy wav_file(twelve[..8])[..50],
  ]
}
