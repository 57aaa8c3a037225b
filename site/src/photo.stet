// Crops and shrinks the maker's photo, so that it's small enough to save and to carry in the
// export.
import browser
import page { Rect }
import extra/zoomable/cropper { Cropper }
import widgets/dialog

// This is three times the size that it's shown at, for sharp screens.
const side = 192

// `on.crop` is given a square JPEG.
pub view CropDialog(file: File, on.crop: List<u8>, on.close) {
  var part = Rect { x: 0.0, y: 0.0, width: 1.0, height: 1.0 }

  <dialog.Dialog class="crop" aria-labelledby="crop-title" on.close={on.close()}>
    <h2 id="crop-title">"Frame your photo"</h2>
    <Cropper label="Your photo" part={edit @part}><img file={file} alt=""/></Cropper>
    <footer>
      <button on.click={on.close()}>"Cancel"</button>
      <button class="primary" on.click={on.crop(await shrink(file, @part) else return)}>
        "Use this photo"
      </button>
    </footer>
  </dialog.Dialog>
}

pub fn is_picture(file: File) -> Bool { await decode(file) is not none }

fn decode(file: File) -> ImageBitmap? {
  bytes = try await Files.read_bytes(file)
  await window.create_image_bitmap(Blob([Uint8Array(bytes)])) catch _ { return none }
}

// `part` is in shares of the picture's width and height.
fn shrink(file: File, part: Rect) -> List<u8>? {
  bitmap = try await decode(file)
  canvas = OffscreenCanvas(side, side)
  pen = canvas.get_context("2d") else panic("a new canvas has a 2D context")

  // A JPEG can't be see-through, and would turn those parts black.
  pen.fill_style = "white"
  pen.fill_rect(0, 0, side, side)
  pen.image_smoothing_quality = :high
  (width, height) = (F64(side) / part.width, F64(side) / part.height)
  pen.draw_image(bitmap, -part.x * width, -part.y * height, width, height)
  jpeg = await canvas.convert_to_blob(quality: 0.85, type: "image/jpeg")
  (await jpeg.array_buffer()).list()
}
