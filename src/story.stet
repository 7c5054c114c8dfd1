// The chronicle of Oversoon. Building it checks that every cause is earlier than its effect.
import ./history { Chronicle }
import ./story/to_1420
import ./story/to_1530
import ./story/to_1640
import ./story/to_1750

pub const chronicle = Chronicle {
  entries: to_1420.entries + to_1530.entries + to_1640.entries + to_1750.entries,
}
