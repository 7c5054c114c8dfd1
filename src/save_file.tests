import file_details
import system { FakeDisk, FakeEnv }
import ./player

with Env = FakeEnv { vars: Map.of_pairs([("XDG_STATE_HOME", "/state")]) },
  Fs, Disk, FileInfo, FileControl = FakeDisk.new()

fn reopened() -> App {
  with Latch = LockHolder.new() { open().1 }
}

// A game at its orders, and the same game a little later.
fn two_moments() -> (App, App) {
  first = player.starting(:ringers)
  var second = copy first
  player.pick_up(edit second, :bees)
  player.take_up(edit second, :town)  // which forgets the move, as a save does
  (first, second)
}

test "a save that's stopped at any step leaves the old game or the new" {
  (first, second) = two_moments()
  is_saved = with Latch = LockHolder.new() {
    var file = open().0
    file.write(save.encode(first))
    Disk.power_loss_after = each(0..12)
    {
      file.write(save.encode(second))
      true
    } catch _ {
      false
    }
  }

  Disk.restart(each(0..10))
  app = reopened()
  expect app == second or app == first and not is_saved
}

test "a save that fails at any step doesn't keep the next from succeeding" {
  (first, second) = two_moments()
  with Latch = LockHolder.new() {
    var file = open().0
    Fs.failing_changes = [each(0..16)]
    file.write(save.encode(first)) catch _ {}
    Fs.failing_changes = []
    file.write(save.encode(second))
  }

  expect reopened() == second
}

// Saves a campaign, and gets in its way. A start then has to give that campaign, or refuse.
fn expect_no_other_campaign(obstruct: fn()) {
  saved = player.starting(:ringers)
  io.make_folders("/state/nothing-to-declare")
  io.save("/state/nothing-to-declare/campaign.save", save.encode(saved))
  obstruct()
  app = reopened() catch _ { return }
  expect app.petition == saved.petition and app == saved
}

test "no permissions on the way to a save give a new campaign in its place" {
  expect_no_other_campaign(() => {
    file_details.chmod("/state/nothing-to-declare/campaign.save", each(0..8) << 6)
    file_details.chmod("/state/nothing-to-declare", each(0..8) << 6)
    file_details.chmod("/state", each(0..8) << 6)
  })
}

test "nor does a disk that fails, from any call and for any number of them" {
  expect_no_other_campaign(() => Fs.failing_calls = [each(0..30)] + List.filled(each(0..10), 0))
}
