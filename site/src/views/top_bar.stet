import icons { Icon }
import widgets/menus
import ../desk
import ../logs/samples { samples }

pub view TopBar() {
  <header class="top-bar">
    <span class="name"><img src="/icon.svg" alt=""/>"Why the Film Stalled"</span>
    <menus.Menu class="ghost">
      view label() { "Samples" <Icon name={icons.chevron_down}/> }
      for sample in samples {
        <menus.MenuItem on.click={desk.open_sample(sample)}>{sample.name}</menus.MenuItem>
      }
    </menus.Menu>
  </header>
}
