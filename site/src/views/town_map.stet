// The map, with the switch that says whose reach it shades, and its keys.
import browser
import ../drawing/geometry { Curve, Point, map_width }
import ../drawing/roads { draw_road }
import ../drawing/shading { shade }
import ../drawing/shapes { fresh_pen }
import ../drawing/town_picture { draw_town }
import ../play
import ../rules/carts { Surface, most_tiers }
import ../rules/town { Shop }

var shown = Shop.you

pub view TownMap() {
  live streets = play.game.streets

  task paint_town {
    restart on @streets, play.survey, @shown

    await next_draw()
    canvas = document.element("canvas#town")
    draw_town(fresh_pen(canvas, map_width) else return, @streets, play.survey, @shown)
  }

  <section class="town" aria-label="The town">
    <ShadingKey/>
    <div class="map">
      <canvas
        id="town"
        width="2200"
        height="1560"
        role="img"
        aria-label="A map of the town"
      ></canvas>
    </div>
    <SurfaceKey/>
  </section>
}

view ShadingKey() {
  <div class="shading-key">
    <div class="shops" role="group" aria-label="Whose reach to shade">
      for shop in Shop.all {
        <button class="shop-{shop.name}" aria-pressed={shop == @shown} on.click={@shown = shop}>
          {shop.label}
        </button>
      }
    </div>
    <div class="ramp">
      "Tallest cake, in tiers"
      <ol>
        for limit in 1..=most_tiers {
          <li class.deep={limit >= 6} style.background-color={shade(@shown, limit)}>"{limit}"</li>
        }
      </ol>
    </div>
  </div>
}

view SurfaceKey() {
  live cart = play.game.bakery(@shown).cart

  <ul class="surface-key shop-{@shown.name}" aria-label="What each surface allows">
    for surface in Surface.all {
      <li>
        <canvas
          width="112"
          height="44"
          aria-hidden="true"
          on.mount={paint_sample(element, surface)}
        ></canvas>
        <span>"{surface.label} " <b>{@cart.carries(surface).with_noun("tier", "tiers")}</b></span>
      </li>
    }
  </ul>
}

fn paint_sample(canvas: HTMLCanvasElement, surface: Surface) {
  sample = Curve { start: Point(10.0, 11.0), control: Point(28.0, 11.0), end: Point(46.0, 11.0) }
  draw_road(fresh_pen(canvas, 56.0) else return, sample, surface)
}
