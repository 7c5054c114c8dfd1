// How the paperwork speaks of each petition.
import /src/town { Petition }

// These make sentences such as "The town asks to keep" and "The Ringers have asked to keep".
pub fn ask(petition: Petition) -> Text {
  if petition is :town { "The town asks" } else { "{petition.title} ask" }
}

pub fn have_asked(petition: Petition) -> Text {
  if petition is :town { "The town has asked" } else { "{petition.title} have asked" }
}

pub fn whose(petition: Petition) -> Text {
  if petition is :town { "the town's" } else { "the {petition.title.trim_prefix("The ")}'" }
}

// The verdict's picture of 1750. It speaks only of the petition's wishes, since other things may
// have been lost.
pub table ending(petition: Petition) -> Str {
  :town       => "Nan and Will cross the bridge under the spire, past the school and the hospital. They walk."
  :innkeepers => "Nan and Will take a coach past the hospital to the Goose Fair, with buns from the bakery."
  :ringers    => "The clock strikes, the bells answer, and geese for the Goose Fair queue to pay their tolls."
  :chandlers  => "Sam and Bet, in printed cloth, carry wax candles to the almshouses and the hospital."
  :lacemakers => "The Fullers pay their tolls, and wear their lace through the orchard to the Saturday dances."
}
