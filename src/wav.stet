// Reads the WAV files that engineers upload, a piece at a time, and makes those that listeners get.
import error
import streams

pub const max_file_bytes = 50_000_000

pub type Rate = Int where 8_000 <= it <= 192_000
pub type Channels = Int where 1 <= it <= 2

// 32-bit samples are floating-point, and the others are whole numbers.
pub type Bits = Int where it is 16 | 24 | 32

// A frame is one sample for each channel, so it takes at least two bytes.
pub type Frames = Int where 1 <= it <= max_file_bytes / 2

pub data Format { rate: Rate, channels: Channels, bits: Bits }
pub data Shape { format: Format, frames: Frames }

fn Format.frame_bytes(self) -> Size { @channels * @bits / 8 }

pub fn Shape.sample_bytes(self) -> Size { @frames * @format.frame_bytes() }

// WAV's number for the kind of sample.
fn Format.tag(self) -> u16 {
  if @bits == 32 { 3 } else { 1 }
}

const header_size = 44

// An odd number of sample bytes is followed by a pad byte.
pub fn Shape.file_size(self) -> Size { header_size + @sample_bytes().round_up(2) }

// Returns what comes before the samples in a plain file.
pub fn Shape.header(self) -> List<u8> {
  claim result.size == header_size

  var header = copy "RIFF".bytes
  header.put_le32(u32(@file_size() - 8))
  header.extend("WAVEfmt ")
  header.put_le32(16)
  header.put_le16(@format.tag())
  header.put_le16(u16(@format.channels))
  header.put_le32(u32(@format.rate))
  header.put_le32(u32(@format.rate * @format.frame_bytes()))
  header.put_le16(u16(@format.frame_bytes()))
  header.put_le16(u16(@format.bits))
  header.extend("data")
  header.put_le32(u32(@sample_bytes()))
  header
}

// An extensible header has this tag. Its real one comes later, and is followed by these bytes.
const extensible_tag = 0xfffe
const after_real_tag: [u8] = [0, 0, 0, 0, 0x10, 0, 0x80, 0, 0, 0xaa, 0, 0x38, 0x9b, 0x71]
const extensible_size = 40

// Returns none unless `fields`, from a format chunk, agree on a format that's accepted.
fn parse_format(fields: [u8]) -> Format? {
  format = Format {
    rate: try Rate.of(try fields.le32(4)),
    channels: try Channels.of(try fields.le16(2)),
    bits: try Bits.of(try fields.le16(14)),
  }

  var tag = try fields.le16(0)
  if tag == extensible_tag {
    if fields.slice(26, extensible_size) != after_real_tag { return none }
    bits_used = try fields.le16(18)  // Some programs leave this at 0.
    if bits_used != 0 and bits_used != format.bits { return none }
    tag = try fields.le16(24)
  }

  is_consistent = tag == format.tag()
    and (try fields.le32(8)) == format.rate * format.frame_bytes()
    and (try fields.le16(12)) == format.frame_bytes()
  if is_consistent { format } else { none }
}

fn bad_audio(why: error.Sentence) -> error.Error { error.bad_request(why, code: "bad_audio") }

fn cut_short() -> error.Error { bad_audio("the file is cut short") }

// The chunks that a file is made of. `end` is where its header says that the last one ends.
unique type Chunks { input: streams.Buffer = streams.Buffer.new(), end: Int = 0 }

// `end` is where the chunk's contents end, before any pad byte.
data Chunk { id: List<u8>, size: Size, end: Int }

fn Chunks.read_start(edit self, source: fn() -> List<u8>? fails error.Error) {
  _ = @input.fill(12, source)
  start = @input.buffered()
  if not start.starts_with("RIFF") or start.slice(8, 12) != "WAVE".bytes {
    fail bad_audio("it isn't a WAV file")
  }

  @end = 8 + Int(start.le32(4) else panic("the size comes before the word WAVE"))
  @input.skip(12)
}

// Stops at the start of the next chunk's contents.
fn Chunks.next(edit self, source: fn() -> List<u8>? fails error.Error) -> Chunk? {
  if @input.position() >= @end { return none }
  _ = @input.fill(8, source)
  size = Int(@input.buffered().le32(4) else fail cut_short())
  chunk = Chunk { id: copy @input.buffered()[..4], size, end: @input.position() + 8 + size }
  if chunk.end > @end { fail cut_short() }
  @input.skip(8)
  chunk
}

// Skips what's left of the chunk, and its pad byte, which some programs leave off the last one.
fn Chunks.skip_rest(edit self, chunk: Chunk, source: fn() -> List<u8>? fails error.Error) {
  next_start = min(chunk.end + chunk.size % 2, @end)
  if not @input.discard(next_start - @input.position(), source) { fail cut_short() }
}

// Stops at the start of the samples.
fn Chunks.find_samples(edit self, source: fn() -> List<u8>? fails error.Error) -> (Shape, Chunk) {
  @read_start(source)
  var format: Format? = none
  while @next(source) is some(chunk) {
    if chunk.id == "data".bytes {
      known = format else fail bad_audio("no format comes before the samples")
      return (shape_of(known, chunk.size), chunk)
    }

    if chunk.id == "fmt ".bytes {
      if format is not none { fail bad_audio("the file has two formats") }
      wanted = min(chunk.size, extensible_size)
      if @input.fill(wanted, source) < wanted { fail cut_short() }
      format = parse_format(@input.buffered()[..wanted]) else fail bad_audio(
        "it must be 16-bit, 24-bit or 32-bit float, mono or stereo, at 8,000 to 192,000 Hz"
      )
    }

    @skip_rest(chunk, source)
  }

  fail bad_audio("the file has no samples")
}

fn shape_of(format: Format, sample_bytes: Size) -> Shape {
  claim if succeeds {
    result.format == format and result.sample_bytes() == sample_bytes
  }

  if sample_bytes == 0 { fail bad_audio("the file has no samples") }
  if sample_bytes % format.frame_bytes() != 0 { fail bad_audio("it ends in part of a frame") }

  // No file that the server lets in can hold more.
  if sample_bytes > max_file_bytes { fail cut_short() }
  Shape { format, frames: sample_bytes / format.frame_bytes() }
}

fn Chunks.check_after(edit self, samples: Chunk, source: fn() -> List<u8>? fails error.Error) {
  @skip_rest(samples, source)
  while @next(source) is some(chunk) {
    if chunk.id == "data".bytes or chunk.id == "fmt ".bytes {
      fail bad_audio("the file has more than one sound")
    }

    @skip_rest(chunk, source)
  }
}

// Some programs put their tags after the end.
fn Chunks.skip_all(edit self, source: fn() -> List<u8>? fails error.Error) {
  while @input.next(source) is not none {}
}

// A bad file is read to its end too, so that it gets 413 if it's also too large.
fn Chunks.give_up(
  edit self,
  failure: error.Error,
  source: fn() -> List<u8>? fails error.Error,
) -> error.Error {
  if failure.client_code() == "bad_audio" { @skip_all(source) }
  failure
}

// A file that has been read as far as its samples. Pass the same source to each call.
pub unique type Reader { pub readonly shape: Shape, chunks: Chunks, samples: Chunk }

pub fn Reader.open(source: fn() -> List<u8>? fails error.Error) -> Reader {
  var chunks = Chunks {}
  (shape, samples) = chunks.find_samples(source) catch e { fail chunks.give_up(e, source) }
  Reader { shape, chunks, samples }
}

// Returns the next piece of the samples. It returns none only once the rest of the file has been
// read, and found to be whole.
pub fn Reader.next(edit self, source: fn() -> List<u8>? fails error.Error) -> List<u8>? {
  left = @samples.end - @chunks.input.position()
  if left > 0 {
    arrived = @chunks.input.fill(1, source)
    if arrived == 0 { fail cut_short() }
    return copy @chunks.input.read(min(left, arrived))
  }

  @chunks.check_after(@samples, source) catch e { fail @chunks.give_up(e, source) }
  @chunks.skip_all(source)
  none
}
