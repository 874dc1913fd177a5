type Small = Int where 1 <= it <= 5

fn sample(width: Small, height: Small, seed: u8) -> Picture {
  pixels = List.filled_by(width * height * 4, i => u8.wrap(i * 7 + seed))
  Picture { extent: Extent { width, height }, pixels }
}

fn one_pixel(fields: Str, samples: [u8]) -> List<u8> {
  concat(["P7\nWIDTH 1\nHEIGHT 1\n{fields}\nENDHDR\n", samples])
}

test "pictures read back as they were written" (
  first: (Small, Small, u8),
  rest: [(Small, Small, u8)],
) {
  pictures = ([first] + rest).map(((width, height, seed)) => sample(width, height, seed))
  expect decode(pictures.flat_map(picture => picture.encode())) == pictures
}

table Blank       | byte: u8 {
  space           | ' '
  tab             | '\t'
  carriage_return | '\r'
  newline         | '\n'
}

// A picture's bytes, which are all blanks themselves, and the blanks that follow it.
type Spaced = ([Blank; 4], List<Blank>)

test "blanks after pictures change none of them" (first: Spaced, rest: [Spaced]) {
  var file = List<u8>(), pictures = List<Picture>()
  for (bytes, blanks) in [first] + rest {
    picture = Picture { extent: Extent { width: 1, height: 1 }, pixels: bytes.map(it => it.byte) }
    file.append(picture.encode() + blanks.map(blank => blank.byte))
    pictures.push(picture)
  }

  expect decode(file) == pictures
}

test "any other byte after a picture is refused, and so is a blank before the first" {
  (picture, byte) = (sample(1, 1, 0).encode(), u8(each(0..256)))
  expect decode(concat([[byte], picture])) fails :not_pam
  if Blank.all.any(blank => blank.byte == byte) { return }

  file = concat([picture, each("", " \n"), [byte], if each(true, false) { picture } else { [] }])
  expect decode(file) fails :junk_after
}

test "gray and RGB pictures become RGBA" {
  expect decode(one_pixel("DEPTH 1\nMAXVAL 255", [9]))[0].pixels == [9, 9, 9, 255]
  expect decode(one_pixel("DEPTH 2\nMAXVAL 255", [9, 4]))[0].pixels == [9, 9, 9, 4]
  expect decode(one_pixel("# a note\n\nDEPTH 3\nMAXVAL 255", [1, 2, 3]))[0].pixels == [1, 2, 3, 255]
}

test "what can't be saved exactly is refused" {
  expect decode("") fails :not_pam
  expect decode("P6\n1 1\n255\nabc") fails :not_pam
  expect decode(one_pixel("DEPTH 1\nMAXVAL 255", "ab")) fails :junk_after
  expect decode(one_pixel("DEPTH 1", "a")) fails :bad_header
  expect decode(one_pixel("WIDTH 2\nDEPTH 1\nMAXVAL 255", "a")) fails :bad_header
  expect decode("P7\nWIDTH 0\nHEIGHT 1\nDEPTH 1\nMAXVAL 255\nENDHDR\n") fails :bad_header
  expect decode(one_pixel("DEPTH 1\nMAXVAL 65535", "ab")) fails :unsupported
  expect decode(one_pixel("DEPTH 5\nMAXVAL 255", "abcde")) fails :unsupported
  expect decode(one_pixel("DEPTH 4\nMAXVAL 255\nTUPLTYPE CMYK", "abcd")) fails :unsupported
}

test "a header can't make the reader allocate what the file doesn't hold" {
  expect decode(
    "P7\nWIDTH 1073741824\nHEIGHT 1073741824\nDEPTH 4\nMAXVAL 255\nENDHDR\nabcd"
  ) fails :cut_short
}

test "a file that's cut anywhere is refused" {
  file = sample(2, 2, 0).encode()
  expect decode(file[..each(3..file.size)]) fails :cut_short
}

test "a damaged file doesn't panic" (position: u8, byte: u8) {
  var file = sample(2, 2, 0).encode() + sample(1, 1, 0).encode()
  file[Int(position) % file.size] = byte
  _ = decode(file) catch _ { [] }
}
