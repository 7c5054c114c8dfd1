import ./player { Deed }
import ./town { Object, Site, Thing }

test "a campaign comes back as it was, at its orders, in the street and with no moves" (
  is_open: Bool,
  turns: List<(Petition, Deed)>,
) {
  var app = player.starting(if is_open { :lacemakers } else { :town })
  for (petition, deed) in turns {
    player.take_up(edit app, petition)
    player.carry_out(edit app, deed)
  }

  restored = decode(encode(app))
  expect restored.petition == app.petition and restored.patrol == app.patrol
  expect restored.waiting == app.waiting
    and restored.best == app.best
    and restored.notebook == app.notebook
  expect restored.page == :orders and restored.visit is none and restored.moves.is_empty()
  expect restored.is_saved and restored.has_quit == app.has_quit
}

// The Town has been filed, and the Ringers have had the spinner seized.
fn under_way() -> App {
  var app = player.starting(:ringers)
  player.fetch(edit app, :spinner)
  app
}

test "a save that's cut short, added to or has any one bit changed is refused" {
  contents = encode(under_way())
  for size in 0..contents.size { expect decode(contents[..size]) fails :damaged }
  expect decode(concat([contents, "\n"])) fails :damaged
  for at in 0..contents.size {
    for bit in 0..8 {
      var changed = copy contents
      changed[at] ^= u8(1 << bit)
      expect decode(changed) fails _
    }
  }
}

// Expects the change to get a save refused, although its checksum is right.
fn expect_flaw(flaw: Flaw, app: App, change: fn(edit Campaign)) {
  var campaign = Campaign.of(app)
  change(edit campaign)
  found: Flaw? = {
    _ = decode(with_checksum(json.encode(campaign)))
    none
  } catch e {
    e
  }

  expect found == flaw
}

test "a patrol that breaks a rule is refused, whether it's in hand or waiting" {
  is_in_hand = each(true, false)
  inn = Site { place: :inn, era: :tudor }
  flaw =
    each(Flaw.before_its_time, Flaw.moved_contraband, Flaw.untraced_contraband, Flaw.off_the_street)
  expect_flaw(flaw, App.new(), campaign => {
    var patrol = copy campaign.in_hand
    match flaw {
      :before_its_time => patrol.whereabouts[Int(Object.fiddle)] = inn
      :moved_contraband => patrol.whereabouts[Int(Object.spinner)] = inn
      :untraced_contraband => patrol.whereabouts[Int(Object.spinner)] = none
      else => patrol.spot = Spot { x: each(12, Int.max_value()), y: 3 }
    }

    campaign.best[Int(Petition.town)] = 7
    if is_in_hand { campaign.in_hand = patrol } else { campaign.waiting[4] = patrol }
  })
}

test "a petition that was played while it was locked is refused" {
  expect_flaw(:locked_petition, under_way(), campaign => campaign.best[0] = none)
  expect_flaw(:locked_petition, App.new(), campaign => campaign.best[2] = 10)
  expect_flaw(:locked_petition, App.new(), campaign => campaign.waiting[2] = campaign.in_hand)
}

test "a second patrol for a petition is refused, and so is a report that can't be" {
  expect_flaw(:two_patrols, App.new(), campaign => campaign.waiting[0] = campaign.in_hand)
  expect_flaw(:impossible_report, under_way(), campaign => campaign.best[2] = each(9, -1, 1000))
}

test "a notebook that lacks the briefing, a wish or something that an answer named is refused" {
  lost = each(Thing.bicycles, Thing.spire, Thing.clock, Thing.racing_wheels)
  var app = under_way()
  player.ask(edit app, :bicycles)
  expect_flaw(
    :forgetful_notebook,
    app,
    campaign => campaign.notes.known.retain(thing => thing != lost),
  )
}

// A save would still open after either table was shuffled, but with the wrong things in it.
test "objects and petitions have the positions that saves give them" {
  expect Petition.all.map(petition => petition.name).join(" ")
    == "town innkeepers ringers chandlers lacemakers"
  expect Object.all.map(object => object.name).join(" ")
    == "spinner torch skate picture_book sketchbook handbell grease bees flask toy_coach fiddle "
      + "block sapling"
}
