// The words that `App.obey` is described in. Only claims use these, and they're kept apart from the
// code that they check.
part of app

// Enter, in a workshop where this object is chosen.
spec fn takes(app: App, command: Command, object: Object) -> Bool {
  command is :act and app.page is none and app.visit?.chosen == Item.object(object)
}

// Enter, on this object's row of the satchel, in a workshop where it may be left.
spec fn leaves(app: App, command: Command, object: Object) -> Bool {
  command is :act
    and app.page is some(:satchel(row))
    and app.patrol.timeline.displaced().get(row) == object
    and app.patrol.timeline.site_of(object) is none
    and app.visit is some(visit)
    and may_be_left(object, visit.site)
}

// u, in the street, in a workshop or on the page of changes.
spec fn asks_to_undo(app: App, command: Command) -> Bool {
  command is :undo and app.page is none | some(:changes(_))
}

spec fn undoes(app: App, command: Command) -> Bool {
  asks_to_undo(app, command) and not app.moves.is_empty()
}

// Where each press of u would put the objects, with the first press last.
spec fn way_back(app: App) -> [Whereabouts] { past(app.moves, app.patrol.timeline.whereabouts) }

// Enter, on the row of a petition that's open and isn't in hand.
spec fn takes_up(app: App, command: Command, petition: Petition) -> Bool {
  command is :act
    and app.page == Page.petitions(petition)
    and petition != app.petition
    and (petition is :town or app.best[Int(Petition.town)] is not none)
}

// y, at the question of whether to start this petition over.
spec fn starts_over(app: App, command: Command, petition: Petition) -> Bool {
  command is :yes and app.page == Page.starting_over(petition)
}

// Whether the command leaves the officer on the same patrol.
spec fn carries_on(app: App, command: Command) -> Bool {
  not starts_over(app, command, app.petition)
    and every petition: Petition { not takes_up(app, command, petition) }
}

// Enter, on a report that's acceptable.
spec fn files(app: App, command: Command) -> Bool {
  command is :act
    and app.page is some(:report)
    and report.is_acceptable(app.petition, app.patrol.timeline)
}
