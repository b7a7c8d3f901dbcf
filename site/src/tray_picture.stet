// The coins in the tray. They never change, so each is drawn once, to a texture of its own.
import gpu
import graphics as g
import shading { Quad, transparent, vec2, vec3 }
import ./coin_picture { Look, Pose }
import ./layout { Slot }
import ./light { Lamp }
import ./maps { Maps, Metal }
import ./textures
import ./tray { Tray }
import ./workshop { Piece }

const pixels = 200

pub data Thumbnail { number: u16, texture: g.Texture }

// Draws the coins that are new to the tray, and forgets those that have left it.
pub fn catch_up(edit thumbnails: List<Thumbnail>, edit frame: g.Frame, tray: Tray) {
  thumbnails = tray.keepsakes.map(kept => {
    known = thumbnails.first_where(thumbnail => thumbnail.number == kept.piece.number)
    known else Thumbnail { number: kept.piece.number, texture: portray(edit frame, kept.piece) }
  })
}

fn portray(edit frame: g.Frame, piece: Piece) -> g.Texture {
  steel = piece.steel.map(plate => textures.steel_texture(plate))
  maps = Maps.draw(edit frame, piece, Metal.of(piece.coin), steel)
  pose = Pose { center: vec2(0.5, 0.48) * pixels, radius: pixels * 0.48, yaw: -0.1 }
  lamp = Lamp { at: vec3(-700, -600, 560), reach: 1, pixel_ratio: 1 }
  look = Look { ..Look.of(piece), lens: :gaps }
  g.create_texture_by_drawing(
    pixels,
    pixels,
    transparent,
    sampler: g.Sampler { repeats: false },
    (edit pass) => {
      coin_picture.draw(edit pass, maps, :obverse, pose, look, lamp)
    },
  )
}

// The places run from right to left, as the captions do.
pub fn draw(edit pass: g.RenderPass, thumbnails: [Thumbnail], slot: Slot) {
  pitch = slot.size.x / tray.capacity
  for k, thumbnail in thumbnails {
    texture = thumbnail.texture
    pass.draw_quads(
      gpu.Buffer.of([slot.center + vec2(slot.size.x / 2 - (F32(k) + 0.5) * pitch, 0)]),
      :premultiplied,
      center => Quad.square(center, min(pitch, slot.size.y) / 2),
      (pixel, _) => pixel.sample(texture, pixel.uv),
    )
  }
}
