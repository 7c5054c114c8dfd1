// Asks about a thing, and then about each out-of-place cause that the answers name.
fn trace_back(edit notebook: Notebook, thing: Thing) {
  notebook.ask_about(thing)
  for cause in causes_of(thing) {
    if cause is :thing(earlier) and earlier.is_out_of_place() { trace_back(edit notebook, earlier) }
  }
}

fn traced(notebook: Notebook) -> List<Object> {
  Object.all.filter(object => object.is_contraband and notebook.can_find(object))
}

test "the bicycles lead back to two smuggled objects" {
  var notebook = Notebook.new()
  expect traced(notebook).is_empty()
  trace_back(edit notebook, :bicycles)
  expect traced(notebook) == [Object.spinner, :skate]
}

test "what's out of place in 1750 leads to all the contraband" {
  var notebook = Notebook.new()
  for thing in [Thing.bicycles, :street_lamps, :balloon] { trace_back(edit notebook, thing) }
  expect traced(notebook) == Object.all.filter(object => object.is_contraband)
}

test "an inspection finds only what stands, and an answer names what might have" {
  yard = Site { place: :yard, era: :tudor }
  var notebook = Notebook.new()
  notebook.inspect(yard, Timeline.new())
  expect notebook.things_at(yard) == [Thing.swivel_crane]
  notebook.ask_about(:bridge)
  expect notebook.things_at(yard) == [Thing.swivel_crane, :treadwheel]
}

test "a substitute isn't named until it has been tried in the right place" {
  yard = Site { place: :yard, era: :medieval }
  var notebook = Notebook.new()
  notebook.note_left(:sketchbook, Site { place: :yard, era: :tudor })
  expect not notebook.can_name(:sketchbook, yard)
  notebook.note_left(:sketchbook, yard)
  expect notebook.can_name(:sketchbook, yard)
}
