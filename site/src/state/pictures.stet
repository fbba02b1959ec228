// The files of a plan's pictures. The plan only names one, so the browser keeps it under that name.
import browser
import codec
import sha256
import storage
import widgets/toasts
import ../editing/placing
import ./document

const most_bytes = 10 * 1024 * 1024
const folder = "picture/"

pub table Refusal | text: Str {
  too_large       | "That file is over 10 MB. Choose a smaller picture."
  wrong_kind      | "That file isn't a PNG or a JPEG. Choose one that is."
  unreadable      | "That picture is damaged, or too large for this browser. Choose another."
}

// A file that's been found to be a picture. Its name is a hash of its contents.
pub data Checked { name: Text, file: File, columns: Int, rows: Int }

pub type Keeping = kept | no_room | missing

// Each picture that this tab has had, since Undo may want one after the browser has let it go.
var held = Map<Text, File>()

pub var keeping = Keeping.kept

// From 0, which shows just the picture, to 100, which shows just the drawing.
const halfway = 50
pub var fade = halfway

live name = document.plan.picture?.file
pub live file: File? = @held.get(try @name)

var outside_changes = 0
live other_tabs = storage.watch(folder, on.outside_change: @outside_changes += 1)

pub fn set_fade(percent: Int) { @fade = percent }

pub action choose(chosen: File) {
  queue if running

  picture = await check_file(chosen) catch Refusal(why) {
    return toasts.show(why.text, kind: :error)
  }

  // One that had gone missing keeps its placing.
  is_back = @keeping is :missing and @name == picture.name
  await keep(picture)
  @fade = halfway
  if is_back { return }
  document.commit(placing.with_picture(document.plan, picture.name, picture.columns, picture.rows))
}

fn check_file(chosen: File) -> Checked {
  if Files.size(chosen) > most_bytes { fail Refusal.too_large }
  await check((await Files.read_bytes(chosen)) else fail Refusal.unreadable)
}

// The browser gives the size, as the picture will show. A camera may have saved it on its side.
pub fn check(bytes: [u8]) -> Checked {
  kind = media_type(bytes) else fail Refusal.wrong_kind
  hash = codec.hex(sha256.sha256(bytes))
  copied = Files.from_bytes(hash, kind, bytes)
  bitmap = await window.create_image_bitmap(copied) catch _ { fail Refusal.unreadable }
  (columns, rows) = (bitmap.width, bitmap.height)
  bitmap.close()
  Checked { name: hash, file: copied, columns, rows }
}

fn media_type(bytes: [u8]) -> Str? {
  match bytes {
    [0x89, 'P', 'N', 'G', ..] => "image/png"
    [0xff, 0xd8, 0xff, ..] => "image/jpeg"
    else => none
  }
}

// This comes before a plan names the picture, so that a reload or another tab will find it.
pub fn keep(picture: Checked) {
  @held[picture.name] = picture.file
  await let_others_go()
  is_stored = await Storage.set_file(folder + picture.name, picture.file)
  if @name == picture.name {
    @keeping = if is_stored { :kept } else { :no_room }
  }
}

pub fn contents(wanted: Str) -> List<u8>? {
  if @held.get(wanted) is some(ours) { return await Files.read_bytes(ours) }
  :found(stored) = await Storage.get_file(folder + wanted) else return none
  await Files.read_bytes(stored)
}

fn let_others_go() {
  // A plan that can't be read may yet be recovered, with its picture.
  if document.is_unreadable { return }
  for (key, _) in (await Storage.files(folder)) else [] {
    if key.strip_prefix(folder) != @name { _ = await Storage.set_file(key, none) }
  }
}

task tidy { await let_others_go() }

task show_both {
  restart on @name

  @fade = halfway
}

// Whichever of the browser and this tab has the plan's picture gives it to the other.
task keep_in_step {
  restart on @name, @outside_changes

  @keeping = :kept
  wanted = @name else return
  stored = await Storage.get_file(folder + wanted)
  if stored is :found(found) {
    if not @held.has(wanted) { @held[wanted] = found }
  } else if @held.get(wanted) is some(ours) {
    if not (await Storage.set_file(folder + wanted, ours)) { @keeping = :no_room }
  } else {
    @keeping = :missing
  }
}
