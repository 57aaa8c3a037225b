// Shrinks the maker's photo, so that it's small enough to save and to carry in the export.
import browser

// This is three times the size that it's shown at, for sharp screens.
const side = 192

// Returns the middle square of a picture as a JPEG, or none if the browser can't read the file.
pub fn shrink(file: File) -> List<u8>? {
  bytes = try await Files.read_bytes(file)
  bitmap = await window.create_image_bitmap(Blob([Uint8Array(bytes)])) catch _ { return none }
  canvas = OffscreenCanvas(side, side)
  pen = canvas.get_context("2d") else panic("a new canvas has a 2D context")

  // A JPEG can't be see-through, and would turn those parts black.
  pen.fill_style = "white"
  pen.fill_rect(0, 0, side, side)
  crop = min(bitmap.width, bitmap.height)
  pen.image_smoothing_quality = :high
  pen.draw_image(
    bitmap,
    (bitmap.width - crop) / 2,
    (bitmap.height - crop) / 2,
    crop,
    crop,
    0,
    0,
    side,
    side,
  )
  jpeg = await canvas.convert_to_blob(quality: 0.85, type: "image/jpeg")
  (await jpeg.array_buffer()).list()
}
