// What the officer sees in each object. For an honest one, it's also the clue to its other uses.
import /src/town { Object }

pub table look(object: Object) -> Str {
  :spinner      => "Lime green, with three lobes and a ball bearing. Made in 2017."
  :torch        => "A crank, a tiny dynamo and three LEDs. Free with a tank of petrol in 2009."
  :skate        => "The left one, size nine, with glitter wheels. Last seen at a disco in 1979."
  :picture_book => "Twelve wipe-clean pages, from 1994. The one on hot air is alarmingly accurate."
  :sketchbook   => "Drawings of spires, and of the lifting gear that masons use to raise them."
  :handbell     => "Upside down, it would make a smooth cup of very hard metal."
  :grease       => "The most slippery thing in the county."
  :bees         => "A straw hive, full of wax, honey and opinions."
  :flask        => "Round and perfectly clear. Filled with water, it makes a flame look huge."
  :toy_coach    => "From Hungary. Every strap and spoke is a true copy of the real thing."
  :fiddle       => "It only knows hymns, but it looks as if it could be led astray."
  :block        => "A rose, cut in relief. It leaves its pattern on whatever it touches."
  :sapling      => "Two feet tall. Something small and white has been eating the leaves."
}
