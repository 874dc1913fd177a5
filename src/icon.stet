// An icon as a designer gives it: a file NAME.pam, with a picture for each size.
import io
import ./pam { Picture }

// `sizes` is in order, smallest first.
pub data Icon { name: Text, sizes: List<Picture> }

pub type Refused { file: Text, reason: Text }

pub Refused is Shown {
  fn text(self) -> Text { "{@file}: {@reason}" }
}

// Reads every file before anything is saved, so that one bad file stops the whole save.
pub fn read_all(files: [Path]) -> List<Icon> {
  var icons = List<Icon>(), names = Set<Text>()
  for file in files {
    icon = parse(file.display(), io.read(file))
    if not names.add(icon.name) {
      fail Refused { file: file.display(), reason: "another file has the same icon's name" }
    }

    icons.push(icon)
  }

  icons
}

fn parse(file: Str, contents: [u8]) -> Icon {
  (whole, after_slash) = file.cut_last('/')
  name = (after_slash else whole).trim_suffix(".pam")
  if name.is_empty() or name.chars.any(c => c.is_unsafe_to_print()) {
    fail Refused { file, reason: "an icon needs a name that can be printed" }
  }

  var sizes = pam.decode(contents) catch problem { fail Refused { file, reason: problem.message } }
  sizes.sort_by(picture => (picture.extent.width, picture.extent.height))
  for i in 1..sizes.size {
    if sizes[i].extent == sizes[i - 1].extent {
      fail Refused { file, reason: "it has two pictures of {sizes[i].extent.text()}" }
    }
  }

  Icon { name, sizes }
}
