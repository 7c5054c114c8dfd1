// Taking, leaving and undoing, which are all that changes a patrol's history.
part of app

fn App.make_move(edit self, move: Move) {
  proved require @site() == move.site and is_in_sight(move.object, @notebook)

  // Only a leave can be refused, and the satchel's page already shows the reason.
  changed = move.made(@patrol.timeline) catch _ { return }
  if not move.is_take { @notebook.note_left(move.object, move.site) }
  changes = Changes { move, things: changed.differences(@patrol.timeline) }
  var moves = replace(edit @moves, [])
  moves.push(move)
  @change_history(changed, moves, changes)
}

fn App.undo(edit self) {
  move = @moves.last() else {
    @had_nothing_to_undo = true
    return
  }

  changed = move.undone(@patrol.timeline)
  things = changed.differences(@patrol.timeline)

  // Nothing may change in the year that the officer is standing in, or before it.
  has_traveled = things.any(thing => thing.year <= @patrol.era.year)
  if has_traveled { @travel(move.site.era) }
  changes = Changes { move, things, is_undo: true, has_traveled }
  var moves = replace(edit @moves, [])
  _ = moves.pop()
  @change_history(changed, moves, changes)
}

// Takes up a timeline, along with the moves that lead to it, and shows what that changed. App's
// rules tie the two together, so callers take the moves out to edit them, which copies nothing.
fn App.change_history(
  edit self,
  take timeline: Timeline,
  take moves: List<Move>,
  take changes: Changes,
) {
  proved require lead_to(moves, timeline.whereabouts)
  proved require every move in moves { is_in_sight(move.object, @notebook) }
  proved require every object: Object {
    if timeline.is_carried(object) { is_in_sight(object, @notebook) }
  }

  (@patrol.timeline, @moves) = (timeline, moves)
  @notebook.note(changes.things)
  @page = :changes(changes)
  if @visit is some(visit) {
    @visit = Visit.new(visit.site, @patrol.timeline, @notebook, keeping: visit.chosen)
  }
}
