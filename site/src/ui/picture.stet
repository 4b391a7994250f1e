// The canvas that shows the scene. It paints drafts while the liquid moves, and sharpens at rest.
import browser
import worker

import ../light/world { Scene }
import ../paint/render { Quality, Quarter }

const settling_time = 120ms

data Frame { scene: Scene, fill: F64 }

pub view Picture(scene: Scene, fill: F64) {
  live wanted = Frame { scene, fill }

  fn keep_painted(canvas: HTMLCanvasElement) {
    loop {
      frame = @wanted
      await show(canvas, frame, :draft)

      // Sharpening can take seconds on a phone, so it's given up as soon as it's out of date.
      await race(() => await sharpen(canvas, frame), () => await until @wanted != frame)
      await until @wanted != frame
    }
  }

  <canvas id="picture" aria-hidden="true" on.mount={await keep_painted(element)}></canvas>
}

fn sharpen(canvas: HTMLCanvasElement, frame: Frame) {
  await sleep(settling_time)
  await show(canvas, frame, :fine)
}

fn show(canvas: HTMLCanvasElement, frame: Frame, quality: Quality) {
  pieces = await all_of(Quarter.all, quarter => await paint(frame, quality, quarter))
  (width, height) = quality.quarter_size()
  canvas.width = width * 2
  canvas.height = height * 2
  pen = canvas.get_context("2d") else return
  for i, quarter in Quarter.all {
    pen.put_image_data(
      ImageData(pieces[i], width, height),
      quarter.column * width,
      quarter.row * height,
    )
  }
}

// If the workers' script can't be loaded, the page paints for itself.
fn paint(frame: Frame, quality: Quality, quarter: Quarter) -> List<u8> {
  await worker.run(() => render.paint(frame.scene, frame.fill, quality, quarter))
    else render.paint(frame.scene, frame.fill, quality, quarter)
}
