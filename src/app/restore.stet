// Checks a campaign from an earlier sitting against the rules, and carries it on.
part of app

// Carries on a campaign from an earlier sitting, at its orders and outside any workshop.
pub fn App.restore(
  petition: Petition,
  in_hand: Patrol,
  waiting: ByPetition<Patrol>,
  best: ByPetition<Int>,
  notebook: Notebook,
) -> App {
  claim if succeeds {
    result.petition == petition
      and result.patrol == in_hand
      and result.waiting == waiting
      and result.best == best
      and result.notebook == notebook
      and result.page is some(:orders)
      and result.visit is none
      and result.moves.is_empty()
  }

  // A campaign that has been played is never refused.
  claim every app: App {
    if app.petition == petition
        and app.patrol == in_hand
        and app.waiting == waiting
        and app.best == best
        and app.notebook == notebook {
      succeeds
    }
  }

  if waiting[Int(petition)] is not none { fail Flaw.two_patrols }
  if not petition.wishes().all(wish => notebook.knows(wish)) { fail Flaw.forgetful_notebook }
  if not has_traced_its_seizures(in_hand.timeline, notebook) { fail Flaw.untraced_contraband }
  for index, other in Petition.all {
    invariant every earlier in 0..index {
      if waiting[earlier] is some(begun) { has_traced_its_seizures(begun.timeline, notebook) }
    }

    filed = best[index]
    if filed is some(score) and not (other.least <= score <= Thing.all.size) {
      fail Flaw.impossible_report
    }

    is_locked = other is not :town and best[Int(Petition.town)] is none
    if is_locked and (other == petition or waiting[index] is not none or filed is not none) {
      fail Flaw.locked_petition
    }

    if waiting[index] is some(begun) and not has_traced_its_seizures(begun.timeline, notebook) {
      fail Flaw.untraced_contraband
    }
  }

  App { petition, patrol: in_hand, waiting, best, notebook }
}

fn has_traced_its_seizures(timeline: Timeline, notebook: Notebook) -> Bool {
  claim never panics
  claim result == every object: Object {
    if timeline.is_carried(object) { is_in_sight(object, notebook) }
  }

  Object.all.all(object => notebook.can_find(object) or not timeline.is_carried(object))
}
