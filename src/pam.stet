// Pictures, and the PAM format of Netpbm, in which they come and go. A file may hold several
// pictures, one after another.
import codec
import sha256
import ./rect { Extent, Side }

pub const bytes_per_pixel = 4

const magic = "P7\n"

// These are ignored after a picture.
const blank_bytes = ascii_set(" \t\r\n")

// `pixels` has red, green, blue and alpha for each pixel, row by row.
pub data Picture { extent: Extent, pixels: List<u8> }
  where pixels.size == extent.width * extent.height * bytes_per_pixel

pub table Problem | message: Str {
  not_pam         | "it isn't a PAM picture"
  bad_header      | "its header needs a valid WIDTH, HEIGHT, DEPTH and MAXVAL"
  unsupported     | "only gray or RGB pictures with 8 bits a channel can be used"
  cut_short       | "it ends partway through a picture"
  junk_after      | "what comes after a picture isn't another picture"
}

// Each case's number of channels is its position, counting from 1.
table Channels | tuple_type: Str {
  gray         | "GRAYSCALE"
  gray_alpha   | "GRAYSCALE_ALPHA"
  rgb          | "RGB"
  rgb_alpha    | "RGB_ALPHA"
}

fn Channels.depth(self) -> Int { Int(self) + 1 }

data Header { extent: Extent, channels: Channels }

fn Picture.header(self) -> Text {
  "P7\nWIDTH {@extent.width}\nHEIGHT {@extent.height}\nDEPTH 4\nMAXVAL 255\n"
    + "TUPLTYPE RGB_ALPHA\nENDHDR\n"
}

pub fn Picture.encode(self) -> List<u8> { concat([@header(), @pixels]) }

// The SHA-256 of what `encode` returns, in hex.
pub fn Picture.digest(self) -> Text {
  var hash = sha256.Sha256()
  hash.add(@header())
  codec.hex(hash.digest_with(@pixels))
}

pub spec fn has_digest(picture: Picture, digest: Str) -> Bool {
  if picture.digest() returns found { found == digest }
}

// Returns the pictures in a file, of which there's at least one.
pub fn decode(file: [u8]) -> List<Picture> {
  var pictures = List<Picture>(), at: Size = 0
  loop {
    if not file[at..].starts_with(magic) {
      fail if pictures.is_empty() { Problem.not_pam } else { Problem.junk_after }
    }

    at += magic.size
    header = read_header(file, edit at)
    size = header.extent.pixel_count() * header.channels.depth()
    if size > file.size - at { fail Problem.cut_short }
    pixels = to_rgba(file[at..at + size], header.channels)
    pictures.push(Picture { extent: header.extent, pixels })
    at = file.skip(at + size, blank_bytes)
    if at == file.size { return pictures }
  }
}

fn read_header(file: [u8], edit at: Size) -> Header {
  var fields = Map<List<u8>, List<u8>>()
  loop {
    length = file[at..].find('\n') else fail Problem.cut_short
    words = file[at..at + length].words().list()
    at += length + 1

    key = words.first() else continue
    if key.starts_with("#") { continue }
    if key == "ENDHDR".bytes { return header_of(fields) }
    if words.size != 2 or fields.has(key) { fail Problem.bad_header }
    fields[copy key] = copy words[1]
  }
}

fn header_of(fields: Map<List<u8>, List<u8>>) -> Header {
  width = Side.of(number(fields, "WIDTH")) else fail Problem.bad_header
  height = Side.of(number(fields, "HEIGHT")) else fail Problem.bad_header
  depth = number(fields, "DEPTH")
  channels = Channels.all.first_where(kind => kind.depth() == depth) else fail Problem.unsupported
  if number(fields, "MAXVAL") != 255 { fail Problem.unsupported }

  // CMYK has four channels too, and would be saved in the wrong colors.
  if fields.get("TUPLTYPE".bytes) is some(named) and named != channels.tuple_type.bytes {
    fail Problem.unsupported
  }

  Header { extent: Extent { width, height }, channels }
}

fn number(fields: Map<List<u8>, List<u8>>, key: Str) -> Int {
  digits = fields.get(key.bytes) else fail Problem.bad_header
  digits.parse_digits(10) else fail Problem.bad_header
}

fn to_rgba(samples: [u8], channels: Channels) -> List<u8> {
  if channels is :rgb_alpha { return copy samples }

  var pixels = List<u8>()
  for pixel in samples.chunks(channels.depth()) {
    pixels.extend(match channels {
      :gray => [pixel[0], pixel[0], pixel[0], 255]
      :gray_alpha => [pixel[0], pixel[0], pixel[0], pixel[1]]
      :rgb | :rgb_alpha => [pixel[0], pixel[1], pixel[2], 255]
    })
  }

  pixels
}
