// The keys in the street and in a workshop.
part of app

fn App.obey_outdoors(edit self, command: Command) {
  proved require @visit is none

  match command {
    :step(direction) => @patrol.step(direction)
    :stride(direction) => @patrol.stride(direction)
    :travel(era) => @travel(era)
    :act => if @site() is some(site) { @enter(site) }
    else => {}
  }
}

fn App.obey_indoors(edit self, command: Command, visit: Visit) {
  proved require @visit == visit

  match command {
    :step(direction) => if @chosen_row(visit) is some(row) {
      listed = @items_at(visit.site)
      @visit = Visit { ..visit, chosen: listed[next_row(row, direction, listed.size)] }
    }
    :travel(era) => @travel(era)
    :act => match visit.chosen {
      some(:thing(thing)) => @notebook.ask_about(thing)
      some(:object(object)) => @make_move(Move { object, site: visit.site, is_take: true })
      none => {}
    }
    :back => @visit = none
    else => {}
  }
}

// An officer who's in a workshop stays in it.
fn App.travel(edit self, era: Era) {
  if era == @patrol.era { return }
  if @visit is some(visit) { @enter(Site { ..visit.site, era }) } else { @patrol.era = era }
}

fn App.enter(edit self, site: Site) {
  proved require @patrol.spot.place() == site.place

  @patrol.era = site.era
  @notebook.inspect(site, @patrol.timeline)
  @visit = Visit.new(site, @patrol.timeline, @notebook)
}
