// The design's title, and the ways to start, open or save one.
import icons { Icon }
import uploads
import widgets/menus
import ../rules/samples { Sample }
import ../state/files
import ../state/studio
import ./name_field { NameField }

pub view DesignMenu() {
  <NameField
    label="Design's title"
    name={studio.design.title}
    on.rename={studio.change(it => it.title = copy value)}
  />
  <menus.Menu class="ghost">
    view label() { <Icon name={icons.plus}/>"New" }
    for sample in Sample.all {
      <menus.MenuItem on.click={files.open(sample.design())}>{sample.label}</menus.MenuItem>
    }
  </menus.Menu>
  <uploads.FileButton
    class="icon ghost"
    aria-label="Open a file"
    data-tip="Open a file"
    accept=".json,application/json"
    multiple={false}
    on.files={for file in value { files.open_file(file) }}
  >
    <Icon name={icons.folder_open}/>
  </uploads.FileButton>
  <button
    class="icon ghost"
    aria-label="Save to a file"
    data-tip="Save to a file"
    on.click={files.save()}
  >
    <Icon name={icons.download}/>
  </button>
}
