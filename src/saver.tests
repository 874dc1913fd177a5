import json
import system { FakeDisk }
import ./previewer

with Fs, Disk, FileInfo, FileControl = FakeDisk.new()

fn new_atlas() -> Path {
  atlas.create("a", Index(Extent { width: 2, height: 1 }, 0))
  "a"
}

fn dot_at(x: Int) -> Rect { Rect { x, y: 0, width: 1, height: 1 } }

// Gives the icon "pen" one pixel of this shade, at this place.
fn Saver.commit_dot(edit self, shade: u8, x: Int) {
  picture = Picture { extent: Extent { width: 1, height: 1 }, pixels: List.filled(4, shade) }
  var next = copy @current
  next.set_icons(Map.of_pairs([("pen", [picture.digest()])]))
  next.pictures[picture.digest()] = dot_at(x)
  @commit(next, Map.of_pairs([(picture.digest(), picture)]))
}

test "a commit draws its pictures and switches the index" {
  target = new_atlas()
  var saver = Saver.open(target)
  saver.commit_dot(7, x: 1)
  expect io.read("a/sheet-2.rgba") == [0, 0, 0, 0, 7, 7, 7, 7]
  expect io.list_names("a") == ["index.json", "sheet-2.rgba"]

  hold = previewer.hold(target)
  expect hold.index == saver.current and hold.index.generation == 1
}

test "an area is kept until the previewer that holds it lets go" {
  target = new_atlas()
  var saver = Saver.open(target)
  saver.commit_dot(7, x: 0)
  hold = previewer.hold(target)
  saver.commit_dot(8, x: 1)
  expect saver.kept_areas() == [dot_at(1), dot_at(0)]

  _ = take saver
  later = Saver.open(target)
  expect later.kept_areas() == [dot_at(1), dot_at(0)]

  _ = take later
  _ = take hold
  expect Saver.open(target).kept_areas() == [dot_at(1)]
}

test "a held index that's taller than the current one isn't trimmed" {
  target = new_atlas()
  var taller = Index(Extent { width: 2, height: 2 }, 0)
  taller.pictures["ab"] = Rect { ..dot_at(0), y: 1 }
  io.save("a/side-7.json", json.encode(taller))
  io.save("a/sheet-2.rgba", List.filled(16, u8(7)))
  _hold = io.lock("a/side-7.json", shared: true)

  expect Saver.open(target) fails atlas.Problem.damaged_index(_, _)
  expect io.read("a/sheet-2.rgba") == List.filled(16, u8(7))
}

test "a commit can switch to a smaller sheet, and the larger one stays while it's held" {
  atlas.create("a", Index(Extent { width: 2, height: 2 }, 0))
  var saver = Saver.open("a")
  saver.commit_dot(7, x: 0)
  larger = io.read("a/sheet-2.rgba")
  hold = previewer.hold("a")
  saver.commit(Index { ..saver.current, width: 1, height: 1 }, Map())
  expect io.read("a/sheet-1.rgba") == [7, 7, 7, 7]

  _ = take saver
  expect Saver.open("a").free_width_from(1) == 3
  expect io.read("a/sheet-2.rgba") == larger

  _ = take hold
  expect Saver.open("a").free_width_from(1) == 2
  expect io.list_names("a") == ["index.json", "sheet-1.rgba"]
}

test "files that aren't the saver's are left alone" {
  target = new_atlas()
  others: List<Text> = ["sheet-.rgba", "sheet-9.rgba.bak", "side-a.json"]
  for name in others { io.save("a/{name}", "mine") }
  for name in ["sheet-9.rgba", "side-9.json"] { io.save("a/{name}", "") }

  _ = Saver.open(target)
  expect io.list_names("a") == (others + ["index.json", "sheet-2.rgba"]).sorted()
}
