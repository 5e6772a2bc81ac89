// How the three shops compare, during the season and at its end.
import fields
import icons { Icon }
import extra/data_table
import ../play
import ../rules/honors { Rosette, has_won, standings }
import ../rules/town { venues }
import ./stable { CartPortrait }
import ./starting_over { RematchButtons }
import ./words { pounds }

data VenueRow { venue: Text, bruno: Int, you: Int, odile: Int }
pub VenueRow is fields.Fields

pub view League() {
  <div class="stack">
    <Standings/>
    <Rosettes/>
    <h2>"Tier limits"</h2>
    <LimitsTable/>
  </div>
}

pub view Results() {
  live winner = standings(play.game)[0].shop
  live yours = play.game.delivered.filter(delivery => delivery.shop == :you)
  live paved = play.game.streets.count(street => street.surface == :paved)

  <h2 class="day">
    if @winner == :you { "You’re the toast of the town!" } else { "{@winner.label} takes the cake" }
  </h2>
  <div class="scroller stack">
    <CartPortrait
      tiers={@yours.map(delivery => Int(delivery.tiers)).max() else 0}
      surface={:paved}
    />
    <p class="summary">
      "You delivered {@yours.size.with_noun("cake", "cakes")}, "
      "and the town has {@paved.with_noun("paved street", "paved streets")}."
    </p>
    <Rosettes/>
    <Standings/>
  </div>
  <footer><RematchButtons/></footer>
}

view Standings() {
  live ranked = standings(play.game)
  live most = max(@ranked[0].takings, 1)

  <ol class="sheet standings" aria-label="The season’s takings">
    for bakery in @ranked key bakery.shop {
      <li class="shop-{bakery.shop.name}">
        <p><b class="shop">{bakery.shop.label}</b> " " <b>{pounds(bakery.takings)}</b></p>
        <div class="bar"><div style.width="{bakery.takings * 100 / @most}%"></div></div>
        <small>
          "{bakery.cart.springs.label}, {bakery.cart.driver.label}, {pounds(bakery.purse)} to spend"
        </small>
      </li>
    }
  </ol>
}

view Rosettes() {
  <ul class="rosettes">
    for rosette in Rosette.all {
      is_won = has_won(play.game, rosette)
      <li class.won={is_won}>
        <Icon name={icons.award}/>
        <span>{rosette.label}</span>
        <small class="sr-only">
          if is_won { "Won" } else { "Not won" }
        </small>
      </li>
    }
  </ul>
}

// This has the map's figures, for anyone who can't see it or would rather sort them.
view LimitsTable() {
  live rows = venues.map(venue => VenueRow {
    venue: venue.label,
    bruno: play.survey.bruno.at(venue),
    you: play.survey.you.at(venue),
    odile: play.survey.odile.at(venue),
  })

  live columns = [
    data_table.column("venue", "Venue", width: 124),
    data_table.column("bruno", "Bruno", width: 80, numeric: true),
    data_table.column("you", "You", width: 70, numeric: true),
    data_table.column("odile", "Odile", width: 80, numeric: true),
  ]
  live limits =
    data_table.table(@rows, row => row.venue, @columns, default_sort: "venue", is_paged: false)

  <data_table.Table table={@limits} label="Tier limits" cards={false} style.max-height="20rem"/>
}
