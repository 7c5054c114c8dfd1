// A take or a leave, and how to undo it.
import ./timeline { Timeline }
import ./town { Object, Site }

pub data Move { object: Object, site: Site, is_take: Bool }

// Returns the timeline as it was before this move, which has to be the latest one made in it.
pub fn Move.undone(self, take timeline: Timeline) -> Timeline {
  {
    if @is_take { timeline.leave(@object, @site) } else { timeline.pick_up(@object, @site) }
  } catch _ {
    panic("the latest move can always be undone")
  }

  timeline
}
