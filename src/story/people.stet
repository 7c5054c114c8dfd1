// Who answers the door at each place, in each era.
import /src/town { Place, Site }

pub fn keeper(site: Site) -> Str { keepers(site.place)[Int(site.era)] }

table keepers(place: Place) -> [Str; 4] {
  :chapel   => ["Odo the sexton", "Sexton Amory", "Sexton Praise-God Tull", "Will Tarry, sexton"]
  :forge    => ["Wat the smith", "Alys Clinker", "Josiah Clinker", "Big Hannah Clinker"]
  :crossing => ["Dickon the ferryman", "Wet Ralph", "Obadiah Wade", "Mrs Wade"]
  :market   => ["Reeve Godwin", "Mayor Pottle", "Alderman Pottle", "Mr Quill, town clerk"]
  :garden   => ["Mother Tansy", "Simon Tansy", "Prudence Tansy", "Dr Tansy"]
  :yard     => ["Old Spoke", "Giles Spoke", "Humility Spoke", "Nan Spoke"]
  :mill     => ["Old Quern", "Joan Quern", "Barnaby Quern", "Sam Quern"]
  :loft     => ["Maud the webster", "Hob Fuller", "Patience Fuller", "Arabella Fuller"]
  :inn      => ["Alewife Emmot", "Host Bunce", "Ned Bunce", "Widow Bunce"]
}
