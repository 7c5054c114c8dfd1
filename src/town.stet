// The names of everything in Oversoon: its eras, its places, the objects that can be carried, and
// the things that its history is made of.
import json { Json }

// The years in which the officer can visit.
pub table Era | year: Int {
  medieval    | 1420
  tudor       | 1530
  stuart      | 1640
  georgian    | 1750
}

pub table Place | title: Str {
  chapel        | "Chapel"
  forge         | "Forge"
  crossing      | "Crossing"
  market        | "Market"
  garden        | "Apothecary"
  yard          | "Wheelyard"
  mill          | "Mill"
  loft          | "Weavers"
  inn           | "Inn"
}

// One place in one era.
pub data Site is Json { place: Place, era: Era }

pub Site is Shown {
  fn text(self) -> Text { "the {@place.title} in {@era.year}" }
}

// The place and the era are where the officer first finds it.
pub table Object | place: Place | era: Era  | is_contraband: Bool | title: Str {
  spinner        | :mill        | :medieval | true                | "a fidget spinner"
  torch          | :garden      | :tudor    | true                | "a wind-up torch"
  skate          | :inn         | :stuart   | true                | "a roller skate"
  picture_book   | :loft        | :stuart   | true                | "My First Book of Flight"
  sketchbook     | :chapel      | :medieval | false               | "a mason's sketchbook"
  handbell       | :chapel      | :medieval | false               | "a bronze handbell"
  grease         | :inn         | :medieval | false               | "a tub of goose grease"
  bees           | :garden      | :medieval | false               | "a skep of bees"
  flask          | :inn         | :tudor    | false               | "a Venetian flask"
  toy_coach      | :market      | :tudor    | false               | "a toy coach"
  fiddle         | :chapel      | :stuart   | false               | "a fiddle"
  block          | :market      | :stuart   | false               | "a carved pearwood block"
  sapling        | :garden      | :stuart   | false               | "a mulberry sapling"
}

pub fn Object.home(self) -> Site { Site { place: @place, era: @era } }

pub type Kind = landscape | building | skill | trade | fortune | marriage | invention

// All that can happen in the town, in the order of its years. A thing is out of place if it has a
// `due` year, in which the rest of the world first gets it.
pub table Thing  | year: Int | place: Place | kind: Kind | title: Str         | due: Int? = none {
  river          | 1086      | :crossing    | :landscape | "the River Anon"
  bog_iron       | 1086      | :forge       | :landscape | "bog iron"
  flocks         | 1086      | :loft        | :landscape | "the hill flocks"
  road           | 1086      | :inn         | :landscape | "the pilgrim road"
  watermill      | 1290      | :mill        | :building  | "the watermill"
  chapel         | 1310      | :chapel      | :building  | "St Tarry's chapel"
  alehouse       | 1322      | :inn         | :building  | "the Early Bird"
  smithing       | 1340      | :forge       | :skill     | "smithing"
  weaving        | 1360      | :loft        | :skill     | "weaving"
  market         | 1371      | :market      | :trade     | "the Tuesday market"
  wheelmaking    | 1385      | :yard        | :skill     | "wheelmaking"
  herb_lore      | 1395      | :garden      | :skill     | "herb lore"

  fine_milling   | 1431      | :mill        | :skill     | "fine milling"
  candles        | 1440      | :chapel      | :trade     | "wax candles"
  goose_fair     | 1444      | :inn         | :trade     | "the Goose Fair"
  ball_grinding  | 1448      | :forge       | :skill     | "ball grinding"    | 1883
  bell_founding  | 1455      | :forge       | :skill     | "bell founding"
  orchard        | 1466      | :garden      | :trade     | "the orchard"
  wire_drawing   | 1468      | :forge       | :skill     | "wire drawing"
  miller_fortune | 1470      | :mill        | :fortune   | "the Quern fortune"
  wool_fortune   | 1478      | :loft        | :fortune   | "the wool fortune"
  swivel_crane   | 1489      | :yard        | :invention | "the swivel crane" | 1890
  treadwheel     | 1492      | :yard        | :invention | "the treadwheel"
  guildhall      | 1498      | :market      | :building  | "the guildhall"
  spire          | 1505      | :chapel      | :building  | "the spire"
  bridge         | 1512      | :crossing    | :building  | "the stone bridge"
  mill_marriage  | 1521      | :mill        | :marriage  | "Joan and Hob's wedding"

  lessons        | 1548      | :garden      | :skill     | "evening lessons"
  distilling     | 1555      | :garden      | :skill     | "distilling"
  cider          | 1558      | :inn         | :trade     | "cider making"
  dynamo         | 1561      | :forge       | :invention | "the dynamo"       | 1832
  toymaking      | 1566      | :market      | :trade     | "toymaking"
  dished_wheels  | 1570      | :yard        | :skill     | "coach building"
  racing_wheels  | 1575      | :yard        | :invention | "ball-race wheels" | 1869
  peal           | 1580      | :chapel      | :skill     | "bell ringing"
  bakery         | 1588      | :mill        | :trade     | "the bakery"
  almshouses     | 1595      | :chapel      | :building  | "the almshouses"
  coaching       | 1602      | :inn         | :trade     | "the coaching trade"
  school         | 1610      | :market      | :building  | "the free school"
  power_house    | 1618      | :mill        | :building  | "the power house"  | 1881
  lace           | 1622      | :loft        | :skill     | "lacemaking"
  tolls          | 1630      | :crossing    | :fortune   | "the bridge tolls"

  band           | 1655      | :chapel      | :skill     | "the chapel band"
  surgery        | 1660      | :garden      | :skill     | "surgery"
  caged_bearings | 1668      | :forge       | :invention | "caged bearings"   | 1907
  envelopes      | 1671      | :loft        | :skill     | "balloon sewing"   | 1783
  chintz         | 1680      | :loft        | :trade     | "printed cloth"
  silk           | 1684      | :loft        | :trade     | "silk weaving"
  clock          | 1685      | :chapel      | :building  | "the town clock"
  dances         | 1690      | :inn         | :trade     | "the Saturday dances"
  mulberry_walk  | 1700      | :garden      | :building  | "Mulberry Walk"
  street_lamps   | 1702      | :market      | :invention | "electric lamps"   | 1878
  gazette        | 1705      | :market      | :trade     | "the Gazette"
  balloon        | 1719      | :loft        | :invention | "the balloon"      | 1783
  fuller_fortune | 1726      | :loft        | :fortune   | "the Fuller fortune"
  bicycles       | 1731      | :yard        | :invention | "bicycles"         | 1885
  baker_marriage | 1733      | :mill        | :marriage  | "Sam and Bet's wedding"
  post           | 1738      | :crossing    | :trade     | "the penny post"
  hospital       | 1741      | :garden      | :building  | "the hospital"
  wedding        | 1749      | :yard        | :marriage  | "Nan and Will's wedding"
}

// Each is a puzzle of its own, in the same town. `least` is the least disruption that it can be
// done with, which report.stet proves and report.tests finds by trying every arrangement.
pub table Petition | title: Str       | least: Int {
  town             | "The Town"       | 7
  innkeepers       | "The Innkeepers" | 9
  ringers          | "The Ringers"    | 10
  chandlers        | "The Chandlers"  | 11
  lacemakers       | "The Lacemakers" | 15
}

// What has to stand when the report is filed.
pub fn Petition.wishes(self) -> [Thing; 5] {
  match self {
    :town => [:spire, :bridge, :school, :hospital, :wedding]
    :innkeepers => [:goose_fair, :bakery, :coaching, :hospital, :wedding]
    :ringers => [:goose_fair, :peal, :tolls, :clock, :hospital]
    :chandlers => [:candles, :almshouses, :chintz, :baker_marriage, :hospital]
    :lacemakers => [:orchard, :lace, :tolls, :dances, :fuller_fortune]
  }
}

pub fn Thing.is_out_of_place(self) -> Bool { @due is not none }

// Where the officer can ask about it, which is at the first visit after it began.
pub fn Thing.site(self) -> Site {
  claim never panics
  claim result.place == @place and result.era.year >= @year
  claim every era: Era {
    if era.year >= @year { era.year >= result.era.year }
  }

  era = Era.all.first_where(visit => visit.year >= @year) else panic("it's after the last visit")
  Site { place: @place, era }
}

test "a thing is found at the first visit after it began" {
  expect Thing.watermill.site() == Site { place: :mill, era: :medieval }
  expect Thing.fine_milling.site() == Site { place: :mill, era: :tudor }
  expect "{Thing.bicycles.site()}" == "the Wheelyard in 1750"
}

test "things are listed in the order of their years" {
  expect Thing.all.map(thing => thing.year).is_sorted()
}

test "what's out of place isn't due until after the last visit" {
  expect Thing.all.all(thing => thing.due is none or thing.due is some(year) and year > 1750)
}

test "a petition only asks for honest things" {
  expect not each(Petition.all).wishes().any(wish => wish.is_out_of_place())
}
