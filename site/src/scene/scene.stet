// Draws the world, from the sea upward.
import browser
import graphics as g
import shading { black, transparent }
import ../hand { Hand }
import ../stage { Stage }
import ../world { World }
import ./badges
import ./cursor
import ./glow
import ./ground
import ./junctions
import ./landscape { Landscape }
import ./lighthouse
import ./links
import ./numerals
import ./parcels
import ./pile
import ./pulses
import ./ripples
import ./routes

// What's kept on the GPU from one frame to the next.
pub type Scene { stage: Stage, ground: g.Texture, numerals: g.Texture }

pub fn Scene.new(canvas: HTMLCanvasElement, stage: Stage) -> Scene {
  disc_pixels = stage.junction_radius() * 2 * F32(canvas.height) / stage.camera.size.y
  Scene {
    stage,
    ground: ground.bake(stage, canvas.width, canvas.height),
    numerals: numerals.bake((disc_pixels * 1.4).to_int_clamped(16, 256)),
  }
}

pub fn Scene.fits(self, canvas: HTMLCanvasElement, stage: Stage) -> Bool {
  stage == @stage and @ground.width == canvas.width and @ground.height == canvas.height
}

pub fn Scene.draw(self, canvas: HTMLCanvasElement, world: World, pointer: Hand) {
  var frame = g.Frame.new(canvas)
  pixel_size = @stage.camera.size.y / F32(frame.height)
  beliefs = landscape.spread_beliefs(edit frame, @stage, world.moods)
  land = Landscape { ground: @ground, beliefs, stage: @stage, time: world.seconds() }
  announcements = pulses.in_flight(world.network, @stage)
  picture = frame.render_to_texture(frame.width, frame.height, transparent, (edit pass) => {
    pass.camera = @stage.camera
    pass.fill(pixel => land.color_at(pixel.position_2d(), pixel_size))
    lighthouse.draw(edit pass, world, @stage)
    ripples.draw(edit pass, world, @stage)
    links.draw(edit pass, world, @stage)
    cursor.draw(edit pass, world, pointer, @stage)
    routes.draw_directions(edit pass, world, @stage)
    routes.draw_loops(edit pass, world, @stage)
    pulses.draw_sparks(edit pass, announcements)
    parcels.draw(edit pass, world, @stage)
    pile.draw(edit pass, world, @stage)
  })

  // Whatever has a number on it is drawn after the glow, and stays sharp.
  bloom = glow.of(edit frame, picture, @stage)
  frame.render_to_screen(black, (edit pass) => {
    pass.camera = @stage.camera
    pass.fill(
      pixel => glow.develop(
        (picture.sample(pixel.uv) + bloom.sample(pixel.uv) * 0.6).rgb(),
        pixel.uv,
      )
    )
    pulses.draw_beads(edit pass, announcements, @stage, @numerals)
    junctions.draw(edit pass, world, @stage, @numerals)
    badges.draw(edit pass, world, @stage)
  })
}
