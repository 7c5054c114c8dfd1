// The keys as README.md and the screens give them.
const plain_keys: List<(Key, Command)> = [
  (:up, :step(:north)),
  (:down, :step(:south)),
  (:left, :step(:west)),
  (:right, :step(:east)),
  (:enter, :act),
  (:escape, :back),
  (:backspace, :back),
]

const typed: List<(Char, Command)> = [
  ('h', :step(:west)),
  ('j', :step(:south)),
  ('k', :step(:north)),
  ('l', :step(:east)),
  ('H', :stride(:west)),
  ('J', :stride(:south)),
  ('K', :stride(:north)),
  ('L', :stride(:east)),
  ('1', :travel(:medieval)),
  ('2', :travel(:tudor)),
  ('3', :travel(:stuart)),
  ('4', :travel(:georgian)),
  ('a', :follow(0)),
  ('b', :follow(1)),
  ('c', :follow(2)),
  ('d', :follow(3)),
  ('e', :follow(4)),
  ('f', :follow(5)),
  (' ', :act),
  ('u', :undo),
  ('n', :notebook),
  ('s', :satchel),
  ('r', :report),
  ('p', :petitions),
  ('x', :start_over),
  ('?', :orders),
  ('q', :quit),
  ('y', :yes),
]

test "each key does what the README says, and an arrow strides with Shift" {
  for (key, meaning) in plain_keys {
    expect command(key, :plain) == meaning
    if meaning is :step(direction) { expect command(key, :shift) == Command.stride(direction) }
  }
}

test "each character does what the README says, and the others do nothing" {
  for code in 0..=255 {
    char = Char(u8(code))
    expect command(:char(char), :plain) == typed.first_where(pair => pair.0 == char)?.1
  }
}
