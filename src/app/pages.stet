// The keys on each page.
part of app

fn App.obey_on_page(edit self, command: Command, page: Page) {
  proved require @page == page

  match page {
    :changes(_) | :orders | :verdict => if command is :act { @page = none }
    :report => if command is :act and report.is_acceptable(@petition, @patrol.timeline) {
      @file_report()
    }
    :petitions(chosen) => @obey_in_petitions(command, chosen)
    :starting_over(petition) => if command is :yes { @start_over(petition) }
    :quitting => {}
    :satchel(row) => @obey_in_satchel(command, row)
    :notebook(reading) => @obey_in_notebook(command, reading)
  }
}

fn App.file_report(edit self) {
  proved require report.is_acceptable(@petition, @patrol.timeline)

  disruption = report.disrupted(@patrol.timeline).size
  proof report.least_cannot_be_beaten(@petition, @patrol.timeline)
  @best[Int(@petition)] = min(@best_filed(@petition) else disruption, disruption)
  @page = :verdict
}

fn App.obey_in_petitions(edit self, command: Command, chosen: Petition) {
  match command {
    :step(direction) =>
      @page = :petitions(Petition.all[next_row(Int(chosen), direction, Petition.all.size)])
    :act => if @is_open(chosen) { @take_up(chosen) }
    :start_over => if @is_open(chosen) { @page = :starting_over(chosen) }
    else => {}
  }
}

fn App.take_up(edit self, petition: Petition) {
  proved require @is_open(petition)

  @page = :orders
  if petition == @petition { return }
  next = @patrol_of(petition)
  @waiting[Int(@petition)] = @patrol
  @waiting[Int(petition)] = none
  (@petition, @patrol, @visit, @moves) = (petition, next, none, [])
  @notebook.note(petition.wishes())
}

fn App.start_over(edit self, petition: Petition) {
  @page = :petitions(petition)
  @waiting[Int(petition)] = none
  if petition == @petition { (@patrol, @visit, @moves) = (Patrol.new(), none, []) }
}

fn App.obey_in_satchel(edit self, command: Command, row: Size) {
  objects = @patrol.timeline.displaced()
  match command {
    :step(direction) => @page = :satchel(next_row(row, direction, objects.size))
    :act => if objects.get(row) is some(object) and @visit is some(visit) {
      @make_move(Move { object, site: visit.site, is_take: false })
    }
    else => {}
  }
}

fn App.obey_in_notebook(edit self, command: Command, take reading: Reading) {
  proved require @page == Page.notebook(reading)

  match command {
    :step(:west) => if reading.trail.pop() is some(effect) { reading.thing = effect }
    :step(direction) => {
      things = @notebook.things()
      reading.thing = things[next_row(@reading_row(reading), direction, things.size)]
    }
    :follow(index) => if @notebook.has_asked(reading.thing)
        and notebook.causes_of(reading.thing).get(index) is some(:thing(cause)) {
      reading.trail.push(replace(edit reading.thing, cause))
    }
    else => {}
  }

  @page = :notebook(reading)
}

// The notebook opens at what's selected in the workshop, or else at where the case began.
fn App.thing_in_view(self) -> Thing {
  if @chosen() is some(:thing(thing)) { thing } else { :bicycles }
}
