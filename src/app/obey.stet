// Carries out one command, with all that's claimed of it. The keys that open and close pages are
// here, and the rest go to whatever the player is looking at.
part of app

pub fn App.obey(edit self, command: Command) {
  claim never panics
  claim terminates

  // Taking up a petition shows its orders, and its patrol just as that was left.
  claim @petition == old @petition or takes_up(old self, command, @petition)
  claim every petition: Petition {
    if takes_up(old self, command, petition) {
      @petition == petition
        and @page is some(:orders)
        and @patrol_of(petition) == (old self).patrol_of(petition)
    }
  }

  // Unless it's started over, nothing happens to a patrol that isn't in hand, or is being put down.
  claim every petition: Petition {
    if starts_over(old self, command, petition) {
      @patrol_of(petition) == Patrol.new()
    } else if petition != @petition {
      @patrol_of(petition) == (old self).patrol_of(petition)
    }
  }

  // Only x brings up the question of starting over, and it's about the chosen petition.
  claim if @page is some(:starting_over(petition)) and @page != old @page {
    command is :start_over and old @page == Page.petitions(petition)
  }

  // Only filing changes a best report, and only for the better.
  claim every petition: Petition {
    (was, filed) = ((old self).best_filed(petition), report.disrupted(old @patrol.timeline).size)
    if files(old self, command) and petition == old @petition {
      @best_filed(petition) == min(was else filed, filed)
    } else {
      @best_filed(petition) == was
    }
  }

  claim every petition: Petition {
    if (old self).is_open(petition) { @is_open(petition) }
  }

  // Apart from an undo, only taking or leaving moves an object, and only between the satchel and
  // where the officer is.
  claim every object: Object {
    (was, now) = ((old @patrol.timeline).site_of(object), @patrol.timeline.site_of(object))
    if takes(old self, command, object) {
      was is some(site) and site == old @site() and now is none
    } else if leaves(old self, command, object) {
      now is some(site) and site == old @site()
    } else {
      now == was
        or not carries_on(old self, command)
        or undoes(old self, command) and (old @moves).last()?.object == object
    }
  }

  // Each move is remembered until it's undone or the patrol changes, and an undo puts every object
  // where it was before the latest.
  claim if not carries_on(old self, command) {
    @moves.is_empty()
  } else if undoes(old self, command) {
    way_back(old self) == way_back(self) + [@patrol.timeline.whereabouts]
  } else if @patrol.timeline.whereabouts == old @patrol.timeline.whereabouts {
    @moves == old @moves
  } else {
    way_back(self) == way_back(old self) + [old @patrol.timeline.whereabouts]
  }

  claim if @patrol.timeline.whereabouts == old @patrol.timeline.whereabouts {
    @patrol.timeline == old @patrol.timeline
  }

  // Nothing changes in the year that the officer is standing in, or before it. An undo may take the
  // officer to another year first.
  claim if carries_on(old self, command) {
    era = if undoes(old self, command) { @patrol.era } else { old @patrol.era }
    is_same_through(era.year, @patrol.timeline.history, old @patrol.timeline.history)
  }

  // It does so just if it has to, and then goes to the year of the move.
  claim if undoes(old self, command) and (old @moves).last() is some(move) {
    can_stay =
      is_same_through(old @patrol.era.year, @patrol.timeline.history, old @patrol.timeline.history)
    @patrol.spot == old @patrol.spot
      and @patrol.era == if can_stay { old @patrol.era } else { move.site.era }
  }

  // A move or an undo opens the page of changes, which has all that came or went and nothing else.
  claim every object: Object {
    if carries_on(old self, command)
        and @patrol.timeline.site_of(object) != (old @patrol.timeline).site_of(object) {
      @page is some(:changes(changes))
        and changes.move.object == object
        and changes.is_undo == undoes(old self, command)
        and changes.has_traveled == (@patrol.era != old @patrol.era)
        and (if changes.is_undo {
          changes.move == (old @moves).last()
        } else {
          changes.move.site == old @site()
            and changes.move.is_take == @patrol.timeline.is_carried(object)
        })
        and every thing: Thing {
          changes.things.has(thing)
            == (@patrol.timeline.stands(thing) != (old @patrol.timeline).stands(thing))
        }
    }
  }

  // Where u undoes nothing, it changes nothing, and says so just if it's for want of a move.
  claim @had_nothing_to_undo == (asks_to_undo(old self, command) and (old @moves).is_empty())
  claim if command is :undo and not undoes(old self, command) {
    self == App { ..old self, had_nothing_to_undo: @had_nothing_to_undo }
  }

  // Filing an acceptable report gets a verdict, and nothing else does.
  claim if old @page is not some(:verdict) { (@page is some(:verdict)) == files(old self, command) }

  // No single key ends a patrol that has yet to get its verdict, or that isn't saved.
  claim @has_quit
    == (old @has_quit
      or command is :quit and old @page is some(:verdict) and old @is_saved
      or command is :yes and old @page is some(:quitting))

  claim forgets_nothing(old @notebook, @notebook)

  // Nothing counts as asked about until it's chosen and Enter is pressed.
  claim every thing: Thing {
    if @notebook.has_asked(thing) and not (old @notebook).has_asked(thing) {
      command is :act and old @page is none and old @chosen() == Item.thing(thing)
    }
  }

  // A substitute is only hinted at until it has been left at that very site.
  claim every object: Object, site: Site {
    @notebook.can_name(object, site)
      == ((old @notebook).can_name(object, site)
        or leaves(old self, command, object) and site == old @site())
  }

  // Asking about a thing leaves it chosen and in view, asks about nothing else and moves nothing.
  claim if command is :act and old @page is none and old @chosen() is some(:thing(thing)) {
    @chosen() == Item.thing(thing)
      and @page is none
      and @visit?.site == (old @visit)?.site
      and @patrol.timeline == old @patrol.timeline
      and every other: Thing {
        @notebook.has_asked(other) == (other == thing or (old @notebook).has_asked(other))
      }
  }

  // The officer stays in a workshop and its era until told to go back, travel or change patrols, or
  // to undo a move that can't be undone from that era.
  claim if old @visit is some(visit) and @visit?.site != visit.site {
    old @page is none and command is :back | :travel(_)
      or not carries_on(old self, command)
      or undoes(old self, command) and @patrol.era != old @patrol.era and @visit?.site == @site()
  }

  // What's chosen stays so until the officer steps through the list, goes away or takes it,
  // or undoes leaving it.
  claim if not (command is :step(_) and old @page is none)
      and @visit?.site == (old @visit)?.site
      and not (any object: Object { takes(old self, command, object) }) {
    @chosen() == old @chosen()
      // An object that's left in an empty workshop is all that there is to choose.
      or old @chosen() is none and (any object: Object { leaves(old self, command, object) })
      or undoes(old self, command)
        and (old @moves).last() is some(move)
        and if move.is_take {
          old @chosen() is none and @chosen() == Item.object(move.object)
        } else {
          old @chosen() == Item.object(move.object)
        }
  }

  @had_nothing_to_undo = false
  match (command, @page) {
    (:quit, some(:verdict)) if @is_saved => @has_quit = true
    (:yes, some(:quitting)) => @has_quit = true
    // The key that opens a page also closes it.
    (:satchel, some(:satchel(_))) | (:notebook, some(:notebook(_))) => @page = none
    (:report, some(:report)) | (:orders, some(:orders)) => @page = none
    (:petitions, some(:petitions(_))) => @page = none
    (:back, some(:starting_over(petition))) => @page = :petitions(petition)
    (:back, some(_)) => @page = none
    (:undo, none | some(:changes(_))) => @undo()
    (:quit, _) => @page = :quitting
    (:satchel, _) => @page = :satchel(0)
    (:notebook, _) => @page = :notebook(Reading { thing: @thing_in_view() })
    (:report, _) => @page = :report
    (:orders, _) => @page = :orders
    (:petitions, _) => @page = :petitions(@petition)
    (_, some(page)) => @obey_on_page(command, page)
    (_, none) => if @visit is some(visit) {
      @obey_indoors(command, visit)
    } else {
      @obey_outdoors(command)
    }
  }

  proof if @patrol.timeline.whereabouts == (old @patrol.timeline).whereabouts {
    putting_back_restores(@patrol.timeline, old @patrol.timeline)
  }
}
