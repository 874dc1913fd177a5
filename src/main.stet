import cli
import error
import file_details
import io
import system
import ./atlas
import ./compacting
import ./icon
import ./index { Index, Padding }
import ./previewer
import ./rect { Extent, Side }
import ./report
import ./saver { Saver }
import ./saving
import ./sheet { Sheet }

// A path may lead to another folder at any moment, so an atlas's files are reached only through its
// open folder. The only files that are read by their paths are the icons'.
claim never uses files except [
  icon.read_all,
  file_details.metadata_in,
  io.Folder.open_to_read,
  io.Folder.open_to_edit,
  io.Folder.open_or_create,
  io.Folder.list_names,
  io.Folder.stat,
  io.Folder.open,
  io.Folder.open_to_write,
  io.Folder.create_new,
  io.Folder.stage,
  io.Folder.lock,
  io.Folder.sync,
  io.Folder.remove,
  io.Folder.rename,
  io.Folder.swap,
  io.File.size,
  io.File.stat,
  io.File.read_all,
  io.File.read_exact,
  io.File.lock,
  io.File.sync,
  io.File.write_at,
  io.File.resize,
]

// Of those calls, these are the ones by which a file can lose a picture. Each function that's
// listed has claims about what it spares. The other calls change no file that's there already.
claim never uses io.File.write_at except [
  Saver.draw_in_place,
  Saver.wipe,
  Saver.draw_on_new_sheet,
  Sheet.create,
  Sheet.restore,
]

claim never uses io.File.resize except [
  Saver.draw_in_place,
  Saver.trim,
  Sheet.create,
  Sheet.restore,
]

claim never uses io.Folder.remove except [Saver.remove_unused, atlas.create]
claim never uses io.Folder.rename except [atlas.create]
claim never uses io.Folder.swap except [Saver.commit]

// A file with a second name is never changed: the first of these looks for one, and the others open
// an index only to lock it, or to see that they could.
claim never uses io.Folder.open_to_write except [Sheet.open_to_draw, Saver.commit, Saver.reclaim]

// So a picture that has just been drawn isn't wiped before its index is current.
claim never uses Sheet.draw except [Saver.draw_in_place, Saver.draw_on_new_sheet]
claim never uses Sheet.wipe except [Saver.wipe]

// The one caller of these looks for holds first.
claim never uses Saver.wipe except [Saver.reclaim]
claim never uses Saver.trim except [Saver.reclaim]
claim never uses Saver.remove_unused except [Saver.reclaim]

// These have claims about which icons each commit has.
claim never uses Saver.commit except [saving.save, saving.remove, compacting.compact]

// Keeps icons in one large sheet of pixels, which previewers can read while it's being changed.
data Options { folder: cli.File, command: Command }

type Command =
  | init(InitOptions)  // make an empty atlas
  // add or replace icons; each file NAME.pam has all the sizes of one
  | save(files: Files, SaveOptions)
  | remove(names: Names)  // remove icons
  | reclaim  // free the areas that no index names, and say how tightly the sheet is packed
  | compact(CompactOptions)  // repack every picture onto a tight sheet
  | export(name: Text)  // print all the sizes of an icon, as PAM
  | list  // print where each size of each icon is
  | check  // compare every picture's pixels with its checksum
  | hold  // print the index as JSON, and keep its pixels as they are until standard input ends

type Names = List<Text> where it.size > 0
type Files = List<cli.File> where it.size > 0

data InitOptions {
  width: Side = 1024,    // the sheet's first width, in pixels
  height: Side = 1024,   // the sheet's first height, in pixels
  padding: Padding = 1,  // transparent pixels on each side of a picture
}

data SaveOptions {
  wait: Duration = 1s,  // how long previewers get to follow a move, before the sheet is enlarged
  max_side: Side?,      // the most that the sheet's width or height may be, in pixels
}

data CompactOptions {
  width: Side?,         // the new sheet's width, in pixels; by default, whatever packs best
  wait: Duration = 1s,  // how long previewers get to follow a switch
}

Options is cli.Cli { folder as "ATLAS", command as "COMMAND" }
InitOptions is cli.Cli
SaveOptions is cli.Cli
CompactOptions is cli.Cli

fn main() -> u8 {
  options = cli.read<Options>("iconsheet") catch e { return cli.report(e) }
  run(options.folder.path(), options.command) catch e {
    return io.report(1, "iconsheet: {system.unquoted_line("{e}")}")
  }

  0
}

fn run(target: Path, command: Command) {
  // The folder is opened once. `open_or_create` counts as a call of `open_to_edit`.
  claim io.Folder.open_to_read.calls.size + io.Folder.open_to_edit.calls.size <= 1

  // All the icons that a command names go in one save, or one removal.
  claim saving.save.calls.size + saving.remove.calls.size <= 1
  claim if succeeds and command is :save(_, _) { saving.save returned _ }
  claim if succeeds and command is :remove(_) { saving.remove returned _ }
  claim before icon.read_all(paths) {
    command is :save(files, _) and paths == files.map(file => file.path())
  }

  claim before saving.save(_, _, _, limit) {
    command is :save(_, options) and limit == options.max_side
  }

  claim before saving.remove(_, names) { command is :remove(given) and names == given }

  match command {
    :init(options) => init(target, options)
    :save(files, options) => save(target, files.map(file => file.path()), options)
    :remove(names) => remove(target, names)
    :reclaim => Console.print(report.describe(Saver.open(target)))
    :compact(options) => compact(target, options)
    :export(name) => export(target, name)
    :list => list(target)
    :check => check(target)
    :hold => hold_until_input_ends(target)
  }
}

fn init(target: Path, options: InitOptions) {
  atlas.create(
    target,
    Index(Extent { width: options.width, height: options.height }, options.padding),
  )
}

fn save(target: Path, files: [Path], options: SaveOptions) {
  claim before saving.save(_, icons, _, _) {
    any icon.read_all(paths) returned found { paths == files and found == icons }
  }

  claim if succeeds { saving.save returned _ }

  icons = icon.read_all(files)
  var writer = Saver.open(target)
  summary = saving.save(edit writer, icons, options.wait, options.max_side)
  Console.print(
    "changed {summary.changed.with_noun("icon", "icons")}, "
      + "drew {summary.drawn.with_noun("picture", "pictures")}, moved {summary.moved}"
  )
  Console.print(report.describe(writer))
}

// A missing icon isn't a failure, so that a removal that was killed can be run again.
fn remove(target: Path, names: [Text]) {
  var writer = Saver.open(target)
  for name in names {
    if not writer.current.icons.has(name) { Log.line("iconsheet: there's no icon named {name}") }
  }

  removed = saving.remove(edit writer, names)
  Console.print("removed {removed.with_noun("icon", "icons")}")
  Console.print(report.describe(writer))
}

fn compact(target: Path, options: CompactOptions) {
  claim before compacting.compact(_, width, _) { width == options.width }
  claim if succeeds { compacting.compact returned _ }

  var writer = Saver.open(target)
  before = writer.current.extent()
  match compacting.compact(edit writer, options.width, options.wait) {
    :already_compact => Console.print("already compact")
    :compacted(left_behind) => {
      for width in left_behind {
        name = system.unquoted_line(atlas.sheet_name(width))
        Log.line("iconsheet: {name} is still held; run `reclaim` once its previewer has gone")
      }

      Console.print("compacted {before.text()} to {writer.current.extent().text()}")
    }
  }

  Console.print(report.describe_sheet(writer))
}

fn export(from: Path, name: Str) {
  hold = previewer.hold(from)
  digests = hold.index.icons.get(name) else fail error.other("there's no icon named {name}")
  sizes = digests.map(digest => {
    hold.intact_picture(digest) else fail error.other("the icon {name} is damaged; save it again")
  })

  io.with_stdout(add => for picture in sizes { add(picture.encode()) })
}

fn list(from: Path) {
  hold = previewer.hold(from)
  listed = hold.index
  for name in listed.icons.keys().sorted() {
    places = listed.icons[name].map(digest => listed.pictures[digest].text())
    Console.print("{name} {places.join(" ")}")
  }
}

fn check(from: Path) {
  hold = previewer.hold(from, needs_sheet: false)
  shortfall = hold.shortfall()
  digests = hold.index.pictures.keys()
  damaged = Set.of(digests.filter(digest => {
    (hold.intact_picture(digest) is none) catch sheet.TooShort(_) { true }
  }))

  for name, sizes in hold.index.icons {
    if damaged.has_any(Set.of(sizes)) { Console.print("{name} is damaged") }
  }

  if shortfall is some(found) {
    problem = system.unquoted_line("{atlas.sheet_name(hold.index.width)} {found.description}")
    fail error.other("{problem}; run `reclaim` to restore it, and save any damaged icons again")
  }

  if not damaged.is_empty() { fail error.other("save the damaged icons again") }
  Console.print("checked {digests.size.with_noun("picture", "pictures")}")
}

fn hold_until_input_ends(from: Path) {
  hold = previewer.hold(from)
  io.write_stdout(hold.index.encode())
  while io.read_stdin_chunk() is not none {}
}
