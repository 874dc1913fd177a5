import cli
import io
import system
import ./atlas { Atlas }
import ./index { Index, Padding }
import ./previewer
import ./rect { Extent, Side }

// Keeps icons in one large sheet of pixels, which previewers can read while it's being changed.
data Options { folder: cli.File, command: Command }

type Command =
  | init(InitOptions)  // make an empty atlas
  | list               // print where each size of each icon is

data InitOptions {
  width: Side = 1024,    // the sheet's first width, in pixels
  height: Side = 1024,   // the sheet's first height, in pixels
  padding: Padding = 1,  // transparent pixels on each side of a picture
}

Options is cli.Cli { folder as "ATLAS", command as "COMMAND" }
InitOptions is cli.Cli

fn main() -> u8 {
  options = cli.read<Options>("iconsheet") catch e { return cli.report(e) }
  run(Atlas(options.folder.path()), options.command) catch e {
    return io.report(1, "iconsheet: {system.unquoted_line("{e}")}")
  }

  0
}

fn run(target: Atlas, command: Command) {
  match command {
    :init(options) => init(target, options)
    :list => list(target)
  }
}

fn init(target: Atlas, options: InitOptions) {
  target.create(Index(Extent { width: options.width, height: options.height }, options.padding))
}

fn list(from: Atlas) {
  hold = previewer.hold(from)
  listed = hold.index
  for name in listed.icons.keys().sorted() {
    places = listed.icons[name].map(digest => listed.pictures[digest].text())
    Console.print("{name} {places.join(" ")}")
  }
}
