// The map, with the switch that says whose reach it shades, and its keys.
import browser
import extra/zoomable { Zoomable }
import ../drawing/geometry { Curve, Point, map_width }
import ../drawing/marks {
  draw_advice, draw_diary_heart, draw_heart, draw_proposal, draw_signature, draw_street_name,
}
import ../drawing/picking { Target, target_at }
import ../drawing/procession { draw_procession }
import ../drawing/roads { draw_road }
import ../drawing/shading { shade }
import ../drawing/shapes { Pen, keep_painted }
import ../drawing/town_picture { draw_town }
import ../play
import ../rules/carts { Surface, most_tiers }
import ../rules/signings { signer_at }
import ../rules/town { Shop }
import ../saturday
import ../selection

var shown = Shop.you

pub view TownMap() {
  <section class="town" aria-label="The town">
    <ShadingKey/>
    <div class="map-notice" role="status">
      if selection.is_looking_ahead and saturday.shown is none {
        <p>"Next week’s weddings"</p>
      }
    </div>
    <Zoomable label="The town" class="map" most={3.0}>
      <div class="layers">
        <TownLayer/>if saturday.shown is none { <MarksLayer/> } else { <CartsLayer/> }
      </div>
    </Zoomable>
    <SurfaceKey/>
  </section>
}

view TownLayer() {
  live streets = play.game.streets

  task paint {
    restart on @streets, play.survey, @shown

    await next_draw()
    canvas = document.element("canvas#town")
    await keep_painted(canvas, map_width, pen => draw_town(pen, @streets, play.survey, @shown))
  }

  <canvas id="town" width="2200" height="1560" role="img" aria-label="A map of the town"></canvas>
}

view MarksLayer() {
  var hovered: Target? = none

  task paint {
    restart on play.game,
      selection.tab,
      selection.street,
      selection.venue,
      selection.tiers,
      selection.is_looking_ahead,
      @shown,
      @hovered

    await next_draw()
    await keep_painted(
      document.element("canvas#marks"),
      map_width,
      pen => draw_marks(pen, @hovered),
    )
  }

  <canvas
    id="marks"
    width="2200"
    height="1560"
    role="presentation"
    class.pointing={@hovered is not none}
    on.pointermove={@hovered = target_under(event)}
    on.pointerleave={@hovered = none}
    on.click={choose(event)}
  ></canvas>
}

view CartsLayer() {
  task paint {
    restart on saturday.minute

    await next_draw()
    await keep_painted(document.element("canvas#marks"), map_width, pen => {
      draw_procession(pen, play.game.streets, saturday.runs, saturday.minute)
    })
  }

  <canvas id="marks" width="2200" height="1560" aria-hidden="true"></canvas>
}

fn target_under(event: PointerEvent) -> Target? {
  scale = map_width / event.width
  target_at(play.game, selection.weddings, Point(event.x * scale, event.y * scale))
}

fn choose(event: PointerEvent) {
  match target_under(event) {
    some(:wedding(venue)) => selection.open_wedding(venue)
    some(:street(id)) => selection.choose_street(id)
    none => {}
  }
}

fn draw_marks(pen: Pen, hovered: Target?) {
  if selection.tab is :weddings | :diary and selection.advice is some(advice) {
    draw_advice(pen, play.game.streets, advice)
  }

  if selection.tab == :paving and selection.street is some(id) {
    draw_proposal(pen, play.game, id, @shown)
  }

  for wedding in selection.weddings {
    is_raised = selection.venue == wedding.venue or hovered == :wedding(wedding.venue)
    if selection.is_looking_ahead {
      draw_diary_heart(pen, wedding, is_raised)
      rival = signer_at(wedding.venue, play.next_signings) else continue
      draw_signature(pen, wedding.venue, rival, "{rival.label}?")
    } else {
      draw_heart(pen, wedding, is_raised)
      rival = wedding.contract?.rival else continue
      draw_signature(pen, wedding.venue, rival, rival.label)
    }
  }

  if hovered is some(:street(id)) and selection.street != id {
    draw_street_name(pen, play.game.streets, id)
  }
}

view ShadingKey() {
  <div class="shading-key">
    <div class="shops" role="group" aria-label="Whose reach to shade">
      for shop in Shop.all {
        <button class="shop-{shop.name}" aria-pressed={shop == @shown} on.click={@shown = shop}>
          {shop.label}
        </button>
      }
    </div>
    <div class="ramp">
      <span>"Tallest cake, in tiers"</span>
      <ol>
        for limit in 1..=most_tiers {
          <li style.background-color={shade(@shown, limit)}>"{limit}"</li>
        }
      </ol>
    </div>
  </div>
}

view SurfaceKey() {
  live cart = play.game.bakery(@shown).cart

  <ul class="surface-key shop-{@shown.name}" aria-label="What each surface allows">
    for surface in Surface.all {
      <li>
        <canvas
          width="112"
          height="44"
          aria-hidden="true"
          on.mount={await paint_sample(element, surface)}
        ></canvas>
        <span>"{surface.label} " <b>{@cart.carries(surface).with_noun("tier", "tiers")}</b></span>
      </li>
    }
  </ul>
}

fn paint_sample(canvas: HTMLCanvasElement, surface: Surface) {
  sample = Curve { start: Point(10.0, 11.0), control: Point(28.0, 11.0), end: Point(46.0, 11.0) }
  await keep_painted(canvas, 56.0, pen => draw_road(pen, sample, surface))
}
