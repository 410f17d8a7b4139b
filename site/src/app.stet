import uploads
import widgets/shortcuts
import widgets/toasts
import widgets/tooltips
import ./desk
import ./views/clock_pane { ClockPane }
import ./views/data_card { DataCard }
import ./views/film_pane { FilmPane, Legend, RibbonLane }
import ./views/freeze_card { FreezeCard }
import ./views/help
import ./views/log_editor { LogEditor }
import ./views/phone { Phone }
import ./views/summary { Summary }
import ./views/tables { Tables }
import ./views/top_bar { TopBar }

view Page() {
  var listener = shortcuts.Listener()

  <div on.keydown={if @listener.press(event, help.commands) is some(id) { help.run_shortcut(id) }}>
    <uploads.DropZone class="page" on.files={desk.open_files(value)}>
      <TopBar/>
      <main>
        <Summary/>
        <div class="pair">
          <div id="panes" class="panel panes"><ClockPane/><RibbonLane/><FilmPane/><Legend/></div>
          <div class="beside"><Phone/><FreezeCard/></div>
        </div>
        <div class="pair"><Tables/><DataCard/></div>
      </main>
      if desk.draft is some(draft) { <LogEditor draft={draft}/> }
    </uploads.DropZone>
    <toasts.ToastList/>
    <tooltips.Tooltips/>
  </div>
}
