// Starts new maps, and moves them in and out of files.
import browser
import json
import widgets/dialog
import widgets/toasts
import ./atlas
import ./brush
import ./desk
import ./drawing/poster
import ./gazetteer
import ./rules/continent
import ./rules/geography { Geography }
import ./rules/painting { Painting }
import ./rules/sample

// In bytes. A map with a wish and a town on every hex is well under this.
const largest_file = 1_000_000

// The map as it was when it was last started, opened or saved to a file.
var unworked = sample.painting()

// Undo doesn't outlast the tab, so this asks first if there's work to lose. It returns whether the
// map was replaced.
fn replace_map(painting: Painting) -> Bool {
  if atlas.painting != @unworked {
    is_sure = await dialog.confirm(
      "Replace this map?",
      detail: "Undo can bring it back only while this page stays open, and keeps only your last"
        + " {atlas.changes_kept.with_commas()} changes. To keep this map, save a map file first.",
      accept: "Replace",
      is_destructive: true,
    )
    if not is_sure { return false }
  }

  atlas.replace(painting)
  @unworked = painting
  desk.forget_hexes()
  true
}

pub action start_with_ocean() {
  skip if running

  if await replace_map(Painting("", Geography.all_of(:sea))) {
    brush.choose_tool(:land)
    brush.choose_ground(:plains)
    brush.choose_size(:broad)
  }
}

pub action start_with_continent() {
  skip if running

  _ = await replace_map(Painting("", continent.invent(u32(Random.below(1 << 32)))))
}

pub action start_with_sample() {
  skip if running

  _ = await replace_map(sample.painting())
}

pub action open_map(file: File) {
  queue if running

  text = if Files.size(file) <= largest_file { await Files.read_text(file) } else { none }
  if text is some(saved) and json.try_decode<Painting>(saved) is some(painting) {
    _ = await replace_map(painting)
  } else {
    toasts.show("{Files.name(file)} isn't a map that this page saved.", kind: :error)
  }
}

pub fn save_map() {
  claim before json.encode<Painting>(painting) { painting == old atlas.painting }

  Files.download(File([json.encode(atlas.painting)], file_name("json")))
  @unworked = atlas.painting
}

pub fn save_notes() {
  claim before gazetteer.of(painting) { painting == old atlas.painting }

  Files.download(File([gazetteer.of(atlas.painting)], file_name("md")))
}

pub action save_picture() {
  skip if running

  // What's saved is her own map, even during a preview.
  claim before poster.of(painting, lens) {
    painting == old atlas.painting and lens == old desk.lens
  }

  name = file_name("png")
  canvas = poster.of(atlas.painting, desk.lens) else return tell_of_no_picture()
  picture = await canvas.convert_to_blob() catch _ { return tell_of_no_picture() }
  Files.download(File([picture], name))
}

fn tell_of_no_picture() {
  toasts.show("This browser couldn't make the picture.", kind: :error)
}

fn file_name(extension: Str) -> Text { "{atlas.painting.shown_title()}.{extension}" }
