import icons { Icon }
import uploads
import widgets/menus
import widgets/toasts
import ../desk
import ../logs/samples { samples }
import ../report { report }
import ./help { Help }

action copy_report() {
  skip if running

  if await Clipboard.write(report(desk.log, desk.analysis, desk.price)) {
    toasts.show("The findings are copied, ready for the ticket.", kind: :success)
  } else {
    toasts.show("This browser wouldn't copy the findings.", kind: :error)
  }
}

pub view TopBar() {
  var shows_help = false

  <header class="top-bar">
    <span class="name"><img src="/icon.svg" alt=""/>"Why the Film Stalled"</span>
    <div class="tools">
      <menus.Menu class="ghost">
        view label() { "Samples" <Icon name={icons.chevron_down}/> }
        for sample in samples {
          <menus.MenuItem on.click={desk.open_log(sample.log)}>{sample.name}</menus.MenuItem>
        }
      </menus.Menu>
      <button class="ghost" on.click={@shows_help = true}>
        <Icon name={icons.info}/><span>"How it works"</span>
      </button>
      <button class="ghost" on.click={copy_report()}>
        <Icon name={icons.clipboard_copy}/><span>"Copy findings"</span>
      </button>
      <button class="ghost" on.click={desk.open_editor()}>
        <Icon name={icons.pencil}/><span>"Paste or edit"</span>
      </button>
      <uploads.FileButton class="primary" multiple={false} on.files={desk.open_files(value)}>
        <Icon name={icons.folder_open}/>"Open a log"
      </uploads.FileButton>
    </div>
  </header>
  if @shows_help { <Help on.close={@shows_help = false}/> }
}
