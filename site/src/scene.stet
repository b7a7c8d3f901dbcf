// Everything that's kept on the GPU, and the order that it's drawn in.
import browser
import graphics as g
import shading { Camera2d, Rgb, Vec2, black, exp, noise, rgb, smoothstep, vec2, vec3 }
import ./cell { Face }
import ./coin_picture { Look, Pose }
import ./die_picture
import ./hammer_picture
import ./layout { Layout, Slot }
import ./light { Lamp }
import ./maps { Maps, Metal }
import ./textures
import ./section { Section }
import ./streaks
import ./tray_picture { Thumbnail }
import ./workshop { Workshop }
import ./world { World }

// The GPU's copies of the coin's cells, of the steel that began it, and of the dies as they are
// now. The numbers say what they were copied from.
pub type Scene {
  metal: Metal,
  coin_revision: Int,
  steel: List<g.Texture>,
  piece_number: u16,
  dies: List<g.Texture>,
  die_revisions: [Int; 2],
  thumbnails: List<Thumbnail> = [],
}

pub fn Scene.new(shop: Workshop) -> Scene {
  Scene {
    metal: Metal.of(shop.piece.coin),
    coin_revision: shop.coin_revision,
    steel: shop.piece.steel.map(steel => textures.steel_texture(steel)),
    piece_number: shop.piece.number,
    dies: shop.dies.map(die => textures.steel_texture(die.steel)),
    die_revisions: shop.die_revisions,
  }
}

fn Scene.catch_up(edit self, shop: Workshop) {
  if replace(edit @coin_revision, shop.coin_revision) != shop.coin_revision {
    @metal = Metal.of(shop.piece.coin)
  }

  if replace(edit @piece_number, shop.piece.number) != shop.piece.number {
    for k, texture in @steel { textures.redraw_steel(texture, shop.piece.steel[k]) }
  }

  for k, revision in shop.die_revisions {
    if replace(edit @die_revisions[k], revision) != revision {
      textures.redraw_steel(@dies[k], shop.dies[k].steel)
    }
  }
}

pub fn Scene.draw(edit self, canvas: HTMLCanvasElement, layout: Layout, world: World) {
  @catch_up(world.bench.shop)
  var frame = g.Frame.new(canvas)
  maps = Maps.draw(edit frame, world.bench.shop.piece, @metal, @steel)
  tray_picture.catch_up(edit @thumbnails, edit frame, world.bench.shop.tray)
  lamp = lamp_over(layout, pixel_ratio: F32(frame.width) / layout.size.x)

  frame.render_to_screen(black, (edit pass) => {
    pass.camera = Camera2d { top_left: Vec2.zero(), size: layout.size }
    pass.fill(pixel => leather(pixel.position_2d(), lamp))
    tray_picture.draw(edit pass, @thumbnails, layout.tray)
    @draw_dies(edit pass, layout, world, lamp)
    draw_coin(edit pass, maps, layout, world, lamp)
    draw_press(edit pass, maps, layout.section, world)
  })
}

fn Scene.draw_dies(self, edit pass: g.RenderPass, layout: Layout, world: World, lamp: Lamp) {
  for k, depths in @dies {
    slot = layout.small[k].mix(layout.large[k], smoothstep(0, 1, world.viewpoint.dies_forward))
    die_picture.draw(edit pass, depths, slot, lamp)
    if world.bench.settings.is_engraving
        and world.engraver.tip is some(tip)
        and Int(tip.face) == k {
      die_picture.draw_tool(edit pass, slot, tip.at, world.bench.settings.tool)
    }
  }
}

fn draw_coin(edit pass: g.RenderPass, maps: Maps, layout: Layout, world: World, lamp: Lamp) {
  look = look_of(world)
  for k, home in Face.all {
    slot = layout.large[k].mix(layout.small[k], smoothstep(0, 1, world.viewpoint.dies_forward))
    (face, yaw) = world.viewpoint.turntable.showing(home)
    pose = Pose {
      center: slot.center,
      radius: slot.radius(),
      yaw,
      roll: world.viewpoint.turntable.roll(),
    }

    coin_picture.draw(edit pass, maps, face, pose, look, lamp)
    if look.flow > 0 { streaks.draw(edit pass, maps.stress, face, pose, look) }
    coin_picture.draw_rings(edit pass, world.bench.rings(face), face, pose, look)
    section.draw_ticks(edit pass, pose, world.viewpoint.slice)
  }
}

fn draw_press(edit pass: g.RenderPass, maps: Maps, slot: Slot, world: World) {
  look = look_of(world)
  press = Section(slot, look.thickness, world.viewpoint.slice)
  press.draw(edit pass, maps, look)
  angle =
    hammer_picture.lift(world.bench.shop.activity, world.bench.shop.tick, world.bench.shop.swing)
  hammer_picture.draw(edit pass, press.crown(), press.scale.x * 0.035, angle)
}

fn look_of(world: World) -> Look {
  shop = world.bench.shop
  Look {
    ..Look.of(shop.piece),
    lens: world.bench.settings.lens,
    flow: shop.flow(),
    heat: shop.glow(),
    time: world.viewpoint.seconds(),
  }
}

fn lamp_over(layout: Layout, pixel_ratio: F32 = 1) -> Lamp {
  middle = layout.large[0].center.mix(layout.large[1].center, 0.5)
  reach = layout.large[0].radius() * 5
  Lamp {
    at: vec3(middle.x - reach * 1.6, middle.y - reach * 1.4, reach * 1.15),
    reach,
    pixel_ratio,
  }
}

// The bench is covered in dark leather, whose grain shows in the low light.
fn leather(at: Vec2, lamp: Lamp) -> Rgb {
  from_pool = (at - lamp.at.xy()) / lamp.reach - vec2(1.55, 1.42)
  pool = exp(from_pool.length_squared() * -3.2)
  pebbles = at.rotate(vec2(0.26, 0.17))
  grain = noise(pebbles) - noise(pebbles + vec2(0.1, 0.4))
  rgb(0.028, 0.013, 0.008) * ((0.16 + pool) * (0.85 + grain * 0.5 + noise(at * 0.012) * 0.3))
}
