// The buttons that start, open and save maps.
import icons { Icon }
import uploads
import widgets/menus { Menu, MenuItem }
import ../files

pub view FileMenus() {
  <Menu class="ghost" aria-label="New">
    view label() {
      <Icon name={icons.file_plus}/><span class="roomy-only">"New"</span>
    }
    <MenuItem on.click={files.start_with_continent()}>
      <Icon name={icons.dices}/>"Random continent"
    </MenuItem>
    <MenuItem on.click={files.start_with_ocean()}><Icon name={icons.waves}/>"Empty ocean"</MenuItem>
    <MenuItem on.click={files.start_with_sample()}>
      <Icon name={icons.map}/>"The sample map"
    </MenuItem>
  </Menu>
  <uploads.FileButton
    class="ghost"
    aria-label="Open"
    accept=".json,application/json"
    multiple={false}
    on.files={for file in value { files.open_map(file) }}
  >
    <Icon name={icons.folder_open}/><span class="roomy-only">"Open"</span>
  </uploads.FileButton>
  <Menu class="ghost" aria-label="Save">
    view label() {
      <Icon name={icons.download}/><span class="roomy-only">"Save"</span>
    }
    <MenuItem on.click={files.save_picture()}>
      <Icon name={icons.image}/>"Picture of the map"
    </MenuItem>
    <MenuItem on.click={files.save_notes()}>
      <Icon name={icons.scroll_text}/>"Notes on towns and wishes"
    </MenuItem>
    <MenuItem on.click={files.save_map()}>
      <Icon name={icons.file}/>"Map file, to open again"
    </MenuItem>
  </Menu>
}
