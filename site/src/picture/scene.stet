// Draws the plant, from far to near.
import browser
import gpu
import graphics { Frame, RenderPass }
import shading { Camera2d, Vec2, black }
import ../hall
import ../machines { Machine }
import ../plant { Plant }
import ./backdrop
import ./bales
import ./fixtures
import ./forces
import ./gallery
import ./goods
import ./hardware
import ./marks
import ./mosaics { Mosaic }
import ./parts { Part }
import ./shreds
import ./trails

const camera = Camera2d { top_left: Vec2.zero(), size: hall.size }

// A frame usually falls between two steps, so it shows the plant as it was `lag` seconds ago.
// `time` is for things that only turn or flicker, and `pixel_size` is in the hall's units.
data Shot { lag: F32, time: F32, pixel_size: F32 }

// `elapsed` is how far the plant has run since the last picture. Of two `machines` that overlap,
// the later is in front, as its handle is.
pub fn draw(canvas: HTMLCanvasElement, plant: Plant, machines: [Machine], lag: F32, elapsed: F32) {
  var frame = Frame.new(canvas)

  // Shaders have too few digits for a clock that runs all day, so theirs starts again each hour.
  time = F32(plant.time.floor_mod(3600.0)) - lag
  shot = Shot { lag, time, pixel_size: hall.size.y / F32(frame.height) }
  arcs = trails.render(edit frame, camera, plant.stock.scraps, lag, elapsed)
  frame.render_to_screen(black, (edit pass) => {
    pass.camera = camera
    pass.fill(pixel => backdrop.color_at(pixel.position_2d(), time, shot.pixel_size))
    shot.draw_parts(edit pass, gallery.parts_at(time))
    pass.fill_with_alpha(:add, pixel => trails.light_at(arcs, pixel.uv).opaque())
    shot.draw_parts(edit pass, fixtures.behind(plant.order, time))
    shot.draw_parts(edit pass, plant.shredder.arrivals.flat_map(goods.parts_of))
    shot.draw_machines(edit pass, machines)
    shot.draw_scraps(edit pass, plant)
    shot.draw_bales(edit pass, plant)
    shot.draw_parts(edit pass, fixtures.in_front(plant.order, time) + marks.parts_of(plant, lag))
  })
}

fn Shot.draw_machines(self, edit pass: RenderPass, machines: [Machine]) {
  fields = machines.map(machine => machine.field())
  pass.draw_quads(
    gpu.Buffer.of(fields),
    :add,
    field => forces.quad(field),
    (pixel, field) => forces.light_at(field, pixel.position_2d(), @time),
  )
  @draw_parts(
    edit pass,
    fields.map(hardware.wire) + fields.flat_map(field => hardware.parts_of(field, @time)),
  )
}

fn Shot.draw_scraps(self, edit pass: RenderPass, plant: Plant) {
  pass.draw_quads(
    gpu.Buffer.of(shreds.all_of(plant.stock.scraps, @lag)),
    :alpha,
    shred => shred.quad(),
    (pixel, shred) => shred.color_at(pixel, @pixel_size),
  )
}

fn Shot.draw_bales(self, edit pass: RenderPass, plant: Plant) {
  now = plant.time - F64(@lag)
  @draw_mosaics(edit pass, bales.piles(plant))

  // The return belt is behind the shipping belt.
  far = bales.traveling(plant, :back, now)
  near = bales.traveling(plant, :out, now) + bales.stacked(plant, now)
  for row in [far, near] {
    @draw_mosaics(edit pass, row.map(((bale, center)) => bales.mosaic(bale, center, now)))
    @draw_parts(edit pass, row.flat_map(((bale, center)) => bales.fittings(bale, center, now)))
  }
}

fn Shot.draw_mosaics(self, edit pass: RenderPass, list: [Mosaic]) {
  pass.draw_quads(
    gpu.Buffer.of(list),
    :alpha,
    mosaic => mosaic.quad(),
    (pixel, mosaic) => mosaic.color_at(pixel.position_2d(), @pixel_size),
  )
}

fn Shot.draw_parts(self, edit pass: RenderPass, list: [Part]) {
  pass.draw_quads(
    gpu.Buffer.of(list),
    :premultiplied,
    part => part.quad(),
    (pixel, part) => part.color_at(pixel.position_2d(), @pixel_size),
  )
}
