// An icon as a designer gives it: a file NAME.pam, with a picture for each size.
import io
import ./pam { Picture }

// `sizes` is in order, smallest first.
pub data Icon { name: Text, sizes: List<Picture> }

pub type Refused { file: Text, reason: Text }

pub Refused is Shown {
  fn text(self) -> Text { "{@file}: {@reason}" }
}

pub spec fn have_distinct_names(icons: [Icon]) -> Bool {
  every j in 0..icons.size {
    every i in 0..j { icons[i].name != icons[j].name }
  }
}

// Whether the icon has each picture that was decoded from the file, and no other.
spec fn was_read_from(file: Path, icon: Icon) -> Bool {
  any io.read(path, _) returned contents {
    path == file and any pam.decode(decoded) returned pictures {
      decoded == contents and is_permutation(icon.sizes, pictures)
    }
  }
}

// Reads every file before anything is saved, so that one bad file stops the whole save.
pub fn read_all(files: [Path]) -> List<Icon> {
  claim never uses files except [io.read]
  claim if succeeds { have_distinct_names(result) }
  claim if succeeds {
    result.size == files.size and every i, file in files { was_read_from(file, result[i]) }
  }

  var icons = List<Icon>(), names = Set<Text>()
  for done, file in files {
    invariant icons.size == done and every i in 0..done { was_read_from(files[i], icons[i]) }

    icon = parse(file.display(), io.read(file))
    if not names.add(icon.name) {
      fail Refused { file: file.display(), reason: "another file has the same icon's name" }
    }

    icons.push(icon)
  }

  icons
}

fn parse(file: Str, contents: [u8]) -> Icon {
  (whole, after_slash) = file.cut_last('/')
  name = (after_slash else whole).trim_suffix(".pam")
  if name.is_empty() or name.chars.any(c => c.is_unsafe_to_print()) {
    fail Refused { file, reason: "an icon needs a name that can be printed" }
  }

  var sizes = pam.decode(contents) catch problem { fail Refused { file, reason: problem.message } }
  sizes.sort_by(picture => (picture.extent.width, picture.extent.height))
  for i in 1..sizes.size {
    if sizes[i].extent == sizes[i - 1].extent {
      fail Refused { file, reason: "it has two pictures of {sizes[i].extent.text()}" }
    }
  }

  Icon { name, sizes }
}
