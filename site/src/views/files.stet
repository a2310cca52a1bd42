// Saving a design to a file, and putting another in its place.
import browser
import icons { Icon }
import json
import uploads { FileButton }
import widgets/dialog
import widgets/menus { Menu, MenuItem }
import widgets/toasts
import ../rules/design { Design }
import ../rules/design_file
import ../rules/sampler { sampler }
import ../state/camera
import ../state/navigation
import ../state/work
import ./picture_dialog { PictureDialog }
import ./sizing { NewDialog }

type Source = bare_cloth | picture

pub view FileButtons() {
  var starting: Source? = none

  fn start(fresh: Design) {
    @starting = none
    switch_to(fresh)
  }

  <Menu class="ghost" aria-label="New">
    view label() {
      <Icon name={icons.file_plus}/><span class="wide-only">"New"</span>
    }
    <MenuItem on.click={@starting = :bare_cloth}>"Bare cloth…"</MenuItem>
    <MenuItem on.click={@starting = :picture}>"From a picture…"</MenuItem>
    <MenuItem on.click={ask_to_switch(sampler())}>"The example sampler"</MenuItem>
  </Menu>
  match @starting {
    none => {}
    some(:bare_cloth) => <NewDialog on.start={start(value)} on.close={@starting = none}/>
    some(:picture) => <PictureDialog on.start={start(value)} on.close={@starting = none}/>
  }
  <FileButton
    class="ghost"
    aria-label="Open"
    data-tip="Open a saved file"
    accept=".json"
    multiple={false}
    on.files={for file in value { open_file(file) }}
  >
    <Icon name={icons.folder_open}/><span class="wide-only">"Open"</span>
  </FileButton>
  <button class="ghost" aria-label="Save" data-tip="Save a copy as a file" on.click={save_file()}>
    <Icon name={icons.download}/><span class="wide-only">"Save"</span>
  </button>
}

fn save_file() {
  text = json.encode(design_file.to_file(work.design))
  Files.download(File([text], "{work.design.shown_title()}.stitch.json"))
}

action open_file(file: File) {
  restart if running

  text = await Files.read_text(file)
  if text is some(contents) and design_file.parse(contents)?.design() is some(opened) {
    ask_to_switch(opened)
  } else {
    toasts.show("{Files.name(file)} isn't a design that this page saved.", kind: :error)
  }
}

action ask_to_switch(opened: Design) {
  skip if running

  question = "Replace “{work.design.shown_title()}”?"
  detail = "This browser keeps one design at a time. To keep this one, save it as a file first."
  if work.is_example or await dialog.confirm(question, detail, accept: "Replace") {
    switch_to(opened)
  }
}

fn switch_to(opened: Design) {
  if opened != work.design {
    toasts.show("Undo brings back “{work.design.shown_title()}”.")
  }

  work.change(design => design = opened)
  camera.show_all()
  navigation.go_to(:design)
}
