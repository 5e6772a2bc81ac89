// What the player is looking at, which the map and the desk share.
import ./play
import ./rules/advice { Advice, advise }
import ./rules/carts { Tiers }
import ./rules/town { Address, Shop }

pub table Tab | label: Str {
  weddings    | "Weddings"
  diary       | "Diary"
  paving      | "Paving"
  cart        | "Cart"
  rivals      | "Rivals"
}

pub var tab = Tab.weddings
pub var street: Int? = none
pub var venue: Address? = none

// The rival who's been asked to go halves on the chosen street, whatever they answered.
pub var asked: Shop? = none

// Whether the map and the open wedding are next week's. It follows the list that was last opened,
// so next week's stay in view while the player paves for them.
pub var is_looking_ahead = false

// The height of cake that the player is considering for that venue's wedding.
pub var tiers: Tiers = 1

pub live weddings = if @is_looking_ahead { play.next_weddings } else { play.game.weddings }
live list = if @is_looking_ahead { Tab.diary } else { Tab.weddings }
live wedding = @weddings.first_where(listed => listed.venue == @venue)

// There's nothing to advise about a wedding that a rival has signed.
pub live advice: Advice? = if @wedding is some(chosen) and chosen.contract is none {
  advise(play.game, chosen, @tiers)
} else {
  none
}

// Opens a wedding at the tallest cake that can be delivered there.
pub fn open_wedding(place: Address) {
  @tab = @list
  @venue = place
  chosen = @wedding else return
  @tiers = Tiers.of(play.survey.offer(:you, chosen)) else chosen.wish
}

pub fn close_wedding() { @venue = none }

pub fn consider(height: Tiers) { @tiers = height }

pub fn open(chosen: Tab) {
  @tab = chosen
  if chosen is :weddings | :diary and chosen != @list {
    (@is_looking_ahead, @venue) = (chosen == :diary, none)
  }
}

pub fn choose_street(id: Int?) {
  @tab = :paving
  if id != @street { @asked = none }
  @street = id
}

pub fn ask(rival: Shop?) { @asked = rival }

// Paving is usually done for the sake of the open wedding, whose cake may now be taller.
pub fn return_to_wedding() {
  chosen = @wedding else return
  @tab = @list
  @street = none
  @tiers = max(@tiers, play.survey.offer(:you, chosen))
}

// The week's number stays the same when the season ends.
task clear_each_week {
  restart on play.game.seed, play.game.week, play.game.is_over

  (@tab, @street, @venue, @is_looking_ahead) = (:weddings, none, none, false)
}
