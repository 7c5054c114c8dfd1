// How the paperwork speaks of each petition.
import /src/report
import /src/town { Petition, Thing }

// Begins a sentence about these wishes, such as "The town asks to keep" or "The Chandlers ask for".
pub fn ask(petition: Petition, wishes: [Thing]) -> Text {
  opening = if petition is :town { "The town asks" } else { "{petition.title} ask" }
  "{opening} {to_keep_or_for(wishes)}"
}

// Begins one such as "The Ringers have asked to keep".
pub fn have_asked(petition: Petition, wish: Thing) -> Text {
  opening = if petition is :town { "The town has asked" } else { "{petition.title} have asked" }
  "{opening} {to_keep_or_for([wish])}"
}

fn to_keep_or_for(wishes: [Thing]) -> Str {
  if can_be_kept(wishes) { "to keep" } else { "for" }
}

pub fn keep_or_grant(wishes: [Thing]) -> Str {
  if can_be_kept(wishes) { "keep" } else { "grant" }
}

fn can_be_kept(wishes: [Thing]) -> Bool { wishes.all(report.stood_as_found) }

pub fn whose(petition: Petition) -> Text {
  if petition is :town { "the town's" } else { "the {petition.title.trim_prefix("The ")}'" }
}

// The verdict's picture of 1750. It speaks only of the petition's wishes, since other things may
// have been lost.
pub table ending(petition: Petition) -> Str {
  :town       => "Nan and Will cross the bridge under the spire, past the school and the hospital. They walk."
  :innkeepers => "Nan and Will take a coach past the hospital to the Goose Fair, with buns from the bakery."
  :ringers    => "The clock strikes, the bells answer, and geese for the Goose Fair queue to pay their tolls."
  :chandlers  => "Sam and Bet, in printed cloth, carry wax candles to the almshouses and the hospital."
  :lacemakers => "The Fullers pay their tolls, and wear their lace through the orchard to the Saturday dances."
}
