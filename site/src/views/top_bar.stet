import icons { Icon }
import uploads
import widgets/menus
import ../desk
import ../logs/samples { samples }

pub view TopBar() {
  <header class="top-bar">
    <span class="name"><img src="/icon.svg" alt=""/>"Why the Film Stalled"</span>
    <menus.Menu class="ghost">
      view label() { "Samples" <Icon name={icons.chevron_down}/> }
      for sample in samples {
        <menus.MenuItem on.click={desk.open_log(sample.log)}>{sample.name}</menus.MenuItem>
      }
    </menus.Menu>
    <button class="ghost" on.click={desk.open_editor()}>
      <Icon name={icons.pencil}/>"Paste or edit"
    </button>
    <uploads.FileButton class="primary" multiple={false} on.files={desk.open_files(value)}>
      <Icon name={icons.folder_open}/>"Open a log"
    </uploads.FileButton>
  </header>
}
