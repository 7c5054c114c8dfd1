// A take or a leave, and how to make and undo it.
import ./history { Whereabouts }
import ./timeline { Timeline, is_same_through, may_be_left }
import ./town { Object, Site }

pub data Move { object: Object, site: Site, is_take: Bool }

// Whether an officer could have just made this move, and left the objects here.
spec fn could_be_latest(move: Move, now: Whereabouts) -> Bool {
  may_be_left(move.object, move.site)
    and now[Int(move.object)] == if move.is_take { none } else { move.site }
}

spec fn before_it(move: Move, now: Whereabouts) -> Whereabouts {
  var before = copy now
  before[Int(move.object)] = if move.is_take { move.site } else { none }
  before
}

// Whether these moves could have been made one after another, and left the objects here.
pub spec fn lead_to(moves: [Move], now: Whereabouts) -> Bool {
  last = moves.last() else return true
  could_be_latest(last, now) and lead_to(moves[..moves.size - 1], before_it(last, now))
}

// Where the objects were before each of those moves.
pub spec fn past(moves: [Move], now: Whereabouts) -> [Whereabouts] {
  claim result.size == moves.size

  last = moves.last() else return []
  past(moves[..moves.size - 1], before_it(last, now)) + [before_it(last, now)]
}

// Returns the timeline after this move. Fails if the object can't be taken or left there.
pub fn Move.made(self, take timeline: Timeline) -> Timeline {
  claim never panics
  claim succeeds
    == if @is_take {
      timeline.site_of(@object) == @site
    } else {
      timeline.is_carried(@object) and may_be_left(@object, @site)
    }

  claim if succeeds {
    could_be_latest(self, result.whereabouts)
      and before_it(self, result.whereabouts) == (old timeline).whereabouts
      and is_same_through(@site.era.year, result.history, (old timeline).history)
  }

  if @is_take { timeline.pick_up(@object, @site) } else { timeline.leave(@object, @site) }
  timeline
}

// Returns the timeline as it was before this move, which has to be the latest one made in it.
pub fn Move.undone(self, take timeline: Timeline) -> Timeline {
  proved require could_be_latest(self, timeline.whereabouts)
  claim never panics
  claim result.whereabouts == before_it(self, (old timeline).whereabouts)
  claim is_same_through(@site.era.year, result.history, (old timeline).history)

  {
    if @is_take { timeline.leave(@object, @site) } else { timeline.pick_up(@object, @site) }
  } catch _ {
    panic("the latest move can always be undone")
  }

  timeline
}
