// Puts a visitor's paint on the trunk, and remembers enough to take it back. It's given only the
// bark, so it can't change a moth, a bird or the hour.
import ./bark { Bark, Stroke }
import ./camouflage { Pattern }

const undo_limit = 20

// What a stroke is a part of: one drag, or all that the keys paint while Shift stays down. Each has
// a number of its own.
pub type Gesture = drag(Int) | keys(Int)

// The trunk as it was before a gesture or a coat.
data Version { wall: Bark, has_brushwork: Bool }

// `earlier` has the oldest first. `gesture` made the latest change, and may still add to it.
pub type Painter {
  pub readonly has_brushwork: Bool,
  earlier: List<Version> = [],
  gesture: Gesture? = none,
}
  claim @earlier.size <= 20
  // No stroke is added to a change that can't be taken back.
  claim @gesture is none or @can_undo()

pub fn Painter.new(has_brushwork: Bool) -> Painter {
  claim not result.can_undo()

  Painter { has_brushwork }
}

pub fn Painter.can_undo(self) -> Bool { not @earlier.is_empty() }

// The wall is the newest version, and the 19 that were newest are still behind it.
spec fn has_kept(was: Painter, now: Painter, wall: Bark) -> Bool {
  now.can_undo()
    and identical(now.earlier[now.earlier.size - 1], Version {
      wall,
      has_brushwork: was.has_brushwork,
    })
    and identical(now.earlier[..now.earlier.size - 1], was.earlier[max(was.earlier.size - 19, 0)..])
}

// A gesture begins to count when it touches the trunk. Until then there's nothing to take back.
pub fn Painter.paint(edit self, edit wall: Bark, stroke: Stroke, gesture: Gesture) {
  claim if old @gesture == gesture {
    identical(self, Painter { ..old self, has_brushwork: true })
  } else if stroke.touches_trunk() {
    has_kept(old self, self, old wall) and @has_brushwork and @gesture == gesture
  } else {
    identical(wall, old wall) and identical(self, old self)
  }

  if @gesture != gesture {
    if not stroke.touches_trunk() { return }
    @keep(wall)
  }

  (@has_brushwork, @gesture) = (true, gesture)
  wall.paint(stroke)
}

pub fn Painter.coat(edit self, edit wall: Bark, pattern: Pattern) {
  claim has_kept(old self, self, old wall) and @gesture is none

  @keep(wall)
  (@has_brushwork, @gesture) = (false, none)
  wall.coat(pattern)
}

pub fn Painter.undo(edit self, edit wall: Bark) {
  claim @gesture is none
  claim if (old @earlier).last() is some(newest) {
    identical(wall.patches, newest.wall.patches)
      and @has_brushwork == newest.has_brushwork
      and identical(@earlier, (old @earlier)[..old @earlier.size - 1])
  } else {
    identical(wall, old wall) and identical(self, old self)
  }

  newest = @earlier.pop() else return
  (@has_brushwork, @gesture) = (newest.has_brushwork, none)
  wall.restore(newest.wall)
}

fn Painter.keep(edit self, wall: Bark) {
  if @earlier.size == undo_limit { _ = @earlier.remove(0) }
  @earlier.push(Version { wall, has_brushwork: @has_brushwork })
}
