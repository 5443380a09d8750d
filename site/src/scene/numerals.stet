// A strip of the numbers from 0 to 15, and then the sign for infinity, for shaders to print from.
import browser
import graphics as g
import shading { Vec2, vec2 }
import ../rules/announcement { no_way }

fn label(distance: Int) -> Text {
  if distance == no_way { "∞" } else { "{distance}" }
}

// The numbers are printed at about the size that they're shown, which keeps them sharp.
pub fn bake(cell_pixels: Int) -> g.Texture {
  strip = OffscreenCanvas(cell_pixels * (no_way + 1), cell_pixels)
  pen = strip.get_context("2d") else panic("a new canvas has a pen")
  pen.fill_style = "white"
  pen.text_align = :center
  for distance in 0..=no_way {
    text = label(distance)
    height = F64(cell_pixels) * (if 10 <= distance < no_way { 0.49 } else { 0.6 })
    pen.font = "700 {height}px system-ui, sans-serif"
    ink = pen.measure_text(text)
    rise = ink.actual_bounding_box_ascent - ink.actual_bounding_box_descent
    pen.fill_text(text, distance * cell_pixels + cell_pixels / 2, (F64(cell_pixels) + rise) / 2.0)
  }

  g.create_texture_from_image(strip.transfer_to_image_bitmap(), sampler: g.Sampler {
    mipmaps: false,
  }) else panic("the strip is small")
}

// How much ink there is at `offset`, which runs from -1 to 1 across the number's circle.
pub fn ink(strip: g.Texture, distance: F32, offset: Vec2) -> F32 {
  in_cell = offset.max(vec2(-1, -1)).min(vec2(1, 1)) * 0.5 + 0.5
  uv = vec2((distance + in_cell.x) / F32(no_way + 1), in_cell.y)
  strip.sample(uv).a
}
