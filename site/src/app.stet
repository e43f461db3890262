import uploads
import widgets/tooltips
import ./state/source
import ./views/headline { Headline }
import ./views/season_view { SeasonView }
import ./views/selection_panel { SelectionPanel }
import ./views/settings_panel { SettingsPanel }
import ./views/squeeze_table { SqueezeTable }
import ./views/top_bar { Notices, TopBar }

view Page() {
  <uploads.DropZone class="app" on.files={source.change(:open(value))}>
    if source.is_ready {
      <TopBar/>
      <Notices/>
      <main>
        <Headline/>
        <SelectionPanel/>
        <SeasonView/>
        <SettingsPanel/>
        <SqueezeTable/>
      </main>
    }
    if source.change.running { <p class="busy" role="status">"Loading the readings…"</p> }
    <tooltips.Tooltips/>
  </uploads.DropZone>
}
