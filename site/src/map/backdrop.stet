// The picture of the terrain, which lies under everything else on the map.
import browser
import worker
import ../rules/placement { map_columns, map_rows }
import ../world/landscape { Landscape }
import ../world/relief

const fine_detail = 5

pub view Backdrop(landscape: Landscape) {
  <canvas
    key={landscape.seed}
    aria-hidden="true"
    on.mount={await develop(element, landscape)}
  ></canvas>
}

// The fine picture takes a moment, so a rough one comes first. The pause spares someone who's
// flipping through the regions from starting a fine one for each. If no worker can be fetched, the
// page paints the rough one itself, and that stays.
fn develop(canvas: HTMLCanvasElement, landscape: Landscape) {
  rough = await worker.run(() => relief.paint(landscape, 1)) else relief.paint(landscape, 1)
  show(canvas, rough, 1)
  await sleep(250ms)
  show(
    canvas,
    await worker.run(() => relief.paint(landscape, fine_detail)) else return,
    fine_detail,
  )
}

fn show(canvas: HTMLCanvasElement, pixels: [u8], detail: Int) {
  canvas.width = map_columns * detail
  canvas.height = map_rows * detail
  pen = canvas.get_context("2d") else return
  picture = pen.create_image_data(canvas.width, canvas.height)
  picture.data.update((edit bytes) => bytes.copy_from(pixels))
  pen.put_image_data(picture, 0, 0)
}
