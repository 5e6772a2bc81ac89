// The places in the town, which are the same in every game.

// `generosity` is the percentage of a cake's list price that couples here pay.
pub table Neighborhood | label: Str       | generosity: Int {
  harbor               | "Harborside"     | 100
  old_town             | "Old Town"       | 110
  vineyards            | "the Vineyards"  | 130
  abbey_close          | "Abbey Close"    | 130
  heights              | "Castle Heights" | 170
}

// x and y are the position on the map, where y grows downhill.
pub table Address | label: Str        | neighborhood: Neighborhood | x: Int | y: Int {
  boathouse       | "Boathouse"       | :harbor                    | 105    | 655
  ropeyard        | "Ropeyard"        | :harbor                    | 250    | 675
  fish_hall       | "Fish Hall"       | :harbor                    | 395    | 690
  your_bakery     | "Your bakery"     | :harbor                    | 550    | 690
  customs_house   | "Customs House"   | :harbor                    | 705    | 678
  sailors_chapel  | "Sailors’ Chapel" | :harbor                    | 855    | 660
  lighthouse      | "Lighthouse"      | :harbor                    | 1015   | 668
  guildhall       | "Guildhall"       | :old_town                  | 350    | 555
  market          | "Market"          | :old_town                  | 500    | 572
  opera           | "Opera"           | :old_town                  | 665    | 552
  old_baths       | "Old Baths"       | :old_town                  | 420    | 442
  town_hall       | "Town Hall"       | :old_town                  | 580    | 462
  belfry          | "Belfry"          | :old_town                  | 535    | 352
  dairy           | "Dairy"           | :vineyards                 | 68     | 520
  brunos          | "Bruno’s"         | :vineyards                 | 205    | 535
  windmill        | "Windmill"        | :vineyards                 | 125    | 392
  wine_press      | "Wine Press"      | :vineyards                 | 270    | 415
  tithe_barn      | "Tithe Barn"      | :vineyards                 | 235    | 290
  villa_rosa      | "Villa Rosa"      | :vineyards                 | 380    | 322
  odiles          | "Odile’s"         | :abbey_close               | 830    | 530
  bandstand       | "Bandstand"       | :abbey_close               | 1005   | 525
  library         | "Library"         | :abbey_close               | 735    | 428
  rose_garden     | "Rose Garden"     | :abbey_close               | 875    | 405
  hermitage       | "Hermitage"       | :abbey_close               | 1010   | 392
  abbey           | "Abbey"           | :abbey_close               | 700    | 315
  cloister        | "Cloister"        | :abbey_close               | 865    | 285
  orangery        | "Orangery"        | :heights                   | 375    | 198
  gatehouse       | "Gatehouse"       | :heights                   | 585    | 242
  observatory     | "Observatory"     | :heights                   | 745    | 192
  castle          | "Castle"          | :heights                   | 530    | 130
}

pub table Shop | label: Str | home: Address {
  you          | "You"      | :your_bakery
  bruno        | "Bruno"    | :brunos
  odile        | "Odile"    | :odiles
}

pub const rivals: List<Shop> = [:bruno, :odile]

// Weddings are held everywhere but at the bakeries.
pub const venues: List<Address> = Address.all.filter(address => shop_at(address) is none)

pub fn shop_at(address: Address) -> Shop? { Shop.all.first_where(shop => shop.home == address) }
