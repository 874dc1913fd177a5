// The areas of a sheet that mustn't be written. Every write is checked against them, so neighbors
// are grouped, and most groups are ruled out by their bounds.
import ./rect { Rect }

pub type Kept { pub readonly areas: List<Rect>, groups: List<Group> }
  claim every area in @areas {
    any group in @groups { group.areas.has(area) }
  }
  claim every group in @groups {
    every area in group.areas { @areas.has(area) }
  }

type Group { areas: List<Rect>, left: Int, top: Int, right: Int, bottom: Int }
  claim every area in @areas {
    @left <= area.x and area.right() <= @right and @top <= area.y and area.bottom() <= @bottom
  }

pub fn Kept.new(areas: [Rect]) -> Kept {
  claim result.areas == areas

  // With as many groups as each has areas, a search looks at few of either.
  group_size = areas.size.isqrt() + 1
  in_order = areas.sorted_by(area => (area.y, area.x))
  var groups = List<Group>(), done: Size = 0
  while done < in_order.size {
    invariant every i in 0..done {
      any group in groups { group.areas.has(in_order[i]) }
    }

    end = min(done + group_size, in_order.size)
    groups.push(Group(in_order[done..end]))
    done = end
  }

  Kept { areas: copy areas, groups }
}

fn Group.new(areas: [Rect]) -> Group {
  claim result.areas == areas

  Group {
    areas: copy areas,
    left: areas.map(area => area.x).min() else 0,
    top: areas.map(area => area.y).min() else 0,
    right: areas.map(area => area.right()).max() else 0,
    bottom: areas.map(area => area.bottom()).max() else 0,
  }
}

pub fn Kept.overlaps(self, area: Rect) -> Bool {
  claim result == any other in @areas { other.overlaps(area) }

  @groups.any(group => group.is_near(area) and group.areas.any(other => other.overlaps(area)))
}

fn Group.is_near(self, area: Rect) -> Bool {
  @left < area.right() and area.x < @right and @top < area.bottom() and area.y < @bottom
}
