// Saving a design to a file, and putting another in its place.
import browser
import icons { Icon }
import json
import uploads { FileButton }
import widgets/toasts
import ../rules/design { Design }
import ../rules/design_file
import ../state/camera
import ../state/work

pub view FileButtons() {
  <FileButton
    class="ghost"
    aria-label="Open"
    data-tip="Open a saved file"
    accept=".json"
    multiple={false}
    on.files={for file in value { open_file(file) }}
  >
    <Icon name={icons.folder_open}/><span class="wide-only">"Open"</span>
  </FileButton>
  <button class="ghost" aria-label="Save" data-tip="Save a copy as a file" on.click={save_file()}>
    <Icon name={icons.download}/><span class="wide-only">"Save"</span>
  </button>
}

fn save_file() {
  text = json.encode(design_file.to_file(work.design))
  Files.download(File([text], "{work.design.shown_title()}.stitch.json"))
}

action open_file(file: File) {
  restart if running

  text = await Files.read_text(file)
  if text is some(contents) and design_file.parse(contents)?.design() is some(opened) {
    switch_to(opened)
  } else {
    toasts.show("{Files.name(file)} isn't a design that this page saved.", kind: :error)
  }
}

fn switch_to(opened: Design) {
  if opened != work.design {
    toasts.show("Undo brings back “{work.design.shown_title()}”.")
  }

  work.change(design => design = opened)
  camera.zoom_by(0.0)
}
