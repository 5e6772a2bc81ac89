// The streets between the addresses. Each game lays the same ones, with different surfaces.
import random
import ./carts { Surface }
import ./town { Address }

pub type Meters = Int where 1 <= it <= 1000

pub data Street { name: Text, from: Address, to: Address, meters: Meters, surface: Surface }

pub fn Street.minutes(self) -> Int {
  claim 1 <= result <= 20

  @meters.ceil_div(@surface.pace)
}

pub fn Street.touches(self, address: Address) -> Bool { @from == address or @to == address }

pub fn Street.other_end(self, end: Address) -> Address {
  if end == @from { @to } else { @from }
}

// The streets inside a neighborhood are in fair repair, while those between two are neglected. So
// one well-chosen stretch of paving can open a whole neighborhood.
pub fn lay_streets(seed: Int) -> List<Street> {
  var rng = random.new(seed), streets = List<Street>()
  for (name, from, to, meters) in street_plan {
    choices = if from.neighborhood == to.neighborhood { kept_surfaces } else { neglected_surfaces }
    streets.push(Street { name, from, to, meters, surface: choices[rng.below(choices.size)] })
  }

  streets
}

// A surface that's listed twice is twice as likely.
const kept_surfaces: List<Surface> = [:cobbles, :brick, :brick, :flagstones, :flagstones]
const neglected_surfaces: List<Surface> = [:rubble, :cobbles]

const street_plan: List<(Text, Address, Address, Meters)> = [
  ("Oar Lane", :boathouse, :ropeyard, 290),
  ("Rope Walk", :ropeyard, :fish_hall, 290),
  ("Herring Quay", :fish_hall, :your_bakery, 310),
  ("Sugar Quay", :your_bakery, :customs_house, 310),
  ("Anchor Row", :customs_house, :sailors_chapel, 300),
  ("Beacon Road", :sailors_chapel, :lighthouse, 320),
  ("Milk Lane", :boathouse, :dairy, 280),
  ("Tar Alley", :ropeyard, :brunos, 290),
  ("Eel Street", :fish_hall, :guildhall, 280),
  ("Pudding Lane", :your_bakery, :market, 260),
  ("Toll Street", :customs_house, :opera, 260),
  ("Gull Rise", :sailors_chapel, :odiles, 260),
  ("Cliff Path", :lighthouse, :bandstand, 290),
  ("Mercer Street", :guildhall, :market, 300),
  ("Broad Street", :market, :opera, 330),
  ("Soap Street", :guildhall, :old_baths, 270),
  ("High Street", :market, :town_hall, 270),
  ("Aria Way", :opera, :town_hall, 250),
  ("Fountain Row", :old_baths, :town_hall, 320),
  ("Clapper Lane", :old_baths, :belfry, 290),
  ("Bell Street", :town_hall, :belfry, 240),
  ("Cooper Street", :brunos, :guildhall, 290),
  ("Cork Alley", :wine_press, :old_baths, 300),
  ("Lovers’ Lane", :villa_rosa, :belfry, 320),
  ("Butter Lane", :dairy, :brunos, 280),
  ("Goat Track", :dairy, :windmill, 280),
  ("Barrel Run", :brunos, :wine_press, 270),
  ("Flour Road", :windmill, :wine_press, 290),
  ("Chaff Hill", :windmill, :tithe_barn, 300),
  ("Vine Street", :wine_press, :villa_rosa, 290),
  ("Harvest Way", :tithe_barn, :villa_rosa, 300),
  ("Encore Street", :opera, :odiles, 330),
  ("Ink Street", :town_hall, :library, 320),
  ("Pilgrim Way", :belfry, :abbey, 340),
  ("Promenade", :odiles, :bandstand, 350),
  ("Almond Street", :odiles, :library, 280),
  ("Trumpet Walk", :bandstand, :rose_garden, 350),
  ("Quiet Lane", :bandstand, :hermitage, 270),
  ("Petal Street", :library, :rose_garden, 280),
  ("Vellum Rise", :library, :abbey, 240),
  ("Thorn Passage", :rose_garden, :cloister, 240),
  ("Sandal Path", :hermitage, :cloister, 360),
  ("Vesper Row", :abbey, :cloister, 340),
  ("Lemon Climb", :tithe_barn, :orangery, 340),
  ("The Rattle", :belfry, :gatehouse, 240),
  ("Comet Hill", :cloister, :observatory, 300),
  ("The Ramparts", :orangery, :gatehouse, 430),
  ("Star Terrace", :gatehouse, :observatory, 340),
  ("Peacock Drive", :orangery, :castle, 340),
  ("Crown Drive", :observatory, :castle, 450),
]
