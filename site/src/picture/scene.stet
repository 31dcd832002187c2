// Draws the plant, from far to near.
import browser
import gpu
import graphics { Frame, RenderPass }
import shading { Camera2d, Vec2, black }
import ../hall
import ../machines { Field }
import ../plant { Plant }
import ./backdrop
import ./fixtures
import ./forces
import ./goods
import ./hardware
import ./parts { Part }
import ./shreds
import ./trails

const camera = Camera2d { top_left: Vec2.zero(), size: hall.size }

// The picture is of the plant `lag` seconds ago, and `elapsed` seconds after the last picture.
pub fn draw(canvas: HTMLCanvasElement, plant: Plant, lag: F32, elapsed: F32) {
  var frame = Frame.new(canvas)
  pixel_size = hall.size.y / F32(frame.height)

  // Shaders have too few digits for a clock that runs all day, so theirs starts again each hour.
  time = F32(plant.time.floor_mod(3600.0)) - lag
  arcs = trails.render(edit frame, camera, plant.stock.scraps, lag, elapsed)
  frame.render_to_screen(black, (edit pass) => {
    pass.camera = camera
    pass.fill(
      pixel => backdrop.color_at(pixel.position_2d(), time, pixel_size)
        + trails.light_at(arcs, pixel.uv)
    )
    draw_parts(
      edit pass,
      fixtures.behind(plant.order, time) + plant.shredder.arrivals.flat_map(goods.parts_of),
      pixel_size,
    )
    draw_machines(edit pass, plant.course.fields, time, pixel_size)
    pass.draw_quads(
      gpu.Buffer.of(shreds.all_of(plant.stock.scraps, lag)),
      :alpha,
      shred => shred.quad(),
      (pixel, shred) => shred.color_at(pixel, pixel_size),
    )
    draw_parts(
      edit pass,
      fixtures.in_front(plant.order, time) + fixtures.belt(hall.shipping_belt, time),
      pixel_size,
    )
  })
}

fn draw_machines(edit pass: RenderPass, fields: [Field], time: F32, pixel_size: F32) {
  pass.draw_quads(
    gpu.Buffer.of(fields),
    :add,
    field => forces.quad(field),
    (pixel, field) => forces.light_at(field, pixel.position_2d(), time),
  )
  draw_parts(
    edit pass,
    fields.map(hardware.wire) + fields.flat_map(field => hardware.parts_of(field, time)),
    pixel_size,
  )
}

fn draw_parts(edit pass: RenderPass, list: [Part], pixel_size: F32) {
  pass.draw_quads(
    gpu.Buffer.of(list),
    :premultiplied,
    part => part.quad(),
    (pixel, part) => part.color_at(pixel.position_2d(), pixel_size),
  )
}
