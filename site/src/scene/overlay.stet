// The signs that are drawn last, so that nothing hides them: the drivers' bubbles and the coins,
// what the tool would act on, and the viewer's own.
import graphics { RenderPass }
import shading { vec2 }
import ../tools { Hand }
import ../town { Town, viewer }
import ./daylight { Daylight }
import ./layers { layer }
import ./palette { gold }
import ./pointers { Ring, ring_round }
import ./roads { Road }
import ./scene { Scene }
import ./signals { Bubble, Coin }
import ./taptaps { TapTap }
import ./viewer_signs

pub fn draw(edit pass: RenderPass, scene: Scene, town: Town, hand: Hand, light: Daylight) {
  draw_signals(edit pass, scene, light)
  draw_hand(edit pass, hand, scene.trucks(town), light)
  draw_viewer(edit pass, scene, town, light)
}

fn draw_signals(edit pass: RenderPass, scene: Scene, light: Daylight) {
  raised = scene.bubbles.filter(bubble => bubble.calling + bubble.honking > 0)
  layer(edit pass, raised, Bubble.quad, Bubble.paint, light)
  layer(edit pass, scene.coins, Coin.quad, Coin.paint, light)
}

fn draw_hand(edit pass: RenderPass, hand: Hand, trucks: [TapTap], light: Daylight) {
  var rings = List<Ring>(), outlined = List<Road>()
  match hand.target {
    some(:corner(corner)) => rings.push(Ring { at: roads.place_of(corner), radius: 36 })
    some(:street(street)) => outlined.push(roads.all[street])
    some(:truck(id)) => rings.push(ring_round(trucks[id]))
    none => {}
  }

  if hand.start is some(start) {
    rings.push(Ring { at: roads.place_of(start), radius: 30, color: gold })
  }

  layer(edit pass, rings, Ring.quad, Ring.paint, light)
  layer(edit pass, outlined, Road.quad, pointers.paint_road, light)
}

fn draw_viewer(edit pass: RenderPass, scene: Scene, town: Town, light: Daylight) {
  (you, parasol) = (town.people[viewer], scene.parasol(town) else return)
  if you.doing != :arrived {
    flag = roads.place_of(you.destination())
    layer(edit pass, [flag], viewer_signs.quad, viewer_signs.paint_flag, light)
  }

  // The signpost stands to one side, where the parasol won't hide it.
  if (you.advised_corner() else town.advice()?.corner) is some(corner) {
    ring = Ring { at: roads.place_of(corner), radius: 44, color: viewer_signs.green }
    layer(edit pass, [ring], Ring.quad, Ring.paint, light)
    layer(edit pass, [ring.at - vec2(44, 0)], viewer_signs.quad, viewer_signs.paint_signpost, light)
  }

  layer(edit pass, [parasol], viewer_signs.quad, viewer_signs.paint_parasol, light)
}
