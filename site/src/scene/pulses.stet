// Announcements on their way. A routine one is a spark, and one that brings news shows its number.
import gpu
import graphics as g
import shading { Quad, Rgba, Vec2, exp, rgb, smoothstep }
import ../rules/announcement { no_way }
import ../rules/network { Network }
import ../stage { Stage }
import ./numerals
import ./palette

pub data Pulse { at: Vec2, heading: Vec2, distance: F32, is_news: Bool }

pub fn in_flight(network: Network, stage: Stage) -> List<Pulse> {
  var pulses = List<Pulse>()
  for id, junction in network.junctions {
    for wire in junction.wires {
      (from, to) = (stage.spot(wire.from), stage.spot(id))
      var previous = wire.heard?.distance else no_way
      for said in wire.pulses {
        pulses.push(Pulse {
          at: from.mix(to, F32(network.now - said.sent_at) / F32(wire.length)),
          heading: (to - from).normalize_or_zero(),
          distance: F32(said.distance),
          is_news: said.distance != previous,
        })

        previous = said.distance
      }
    }
  }

  pulses
}

pub fn draw_sparks(edit pass: g.RenderPass, pulses: [Pulse]) {
  pass.draw_quads(
    gpu.Buffer.of(pulses),
    :add,
    pulse => Quad.square(pulse.at, 3),
    (pixel, pulse) => pulse.spark(pixel.position_2d()),
  )
}

// A spark has a bow wave ahead of it, like a sound. "No way" is violet.
fn Pulse.spark(self, at: Vec2) -> Rgba {
  offset = at - @at
  (reach, ahead) = (offset.length(), offset.normalize_or_zero().dot(@heading))
  size: F32 = if @is_news { 1.9 } else { 1.15 }
  wave = exp(((reach - size) * 7).powi(2) * -1) * smoothstep(0.2, 1, ahead)
  core = exp((reach / size).powi(2) * -9)
  color = if @distance == F32(no_way) { palette.bad_news } else { palette.news }
  (color * (core * 2.8 + wave * 1.1)).opaque()
}

pub fn draw_beads(edit pass: g.RenderPass, pulses: [Pulse], stage: Stage, strip: g.Texture) {
  radius = stage.junction_radius() * 0.68
  pass.draw_quads(
    gpu.Buffer.of(pulses.filter(pulse => pulse.is_news)),
    :alpha,
    pulse => Quad.square(pulse.at, radius * 1.2),
    (pixel, pulse) => {
      offset = (pixel.position_2d() - pulse.at) / radius
      face = if pulse.distance == F32(no_way) { palette.bad_news } else { palette.news }
      ink = numerals.ink(strip, pulse.distance, offset * 0.82)
      face.mix(rgb(0, 0.004, 0.02), ink).with_alpha(smoothstep(1.06, 0.94, offset.length()))
    },
  )
}
