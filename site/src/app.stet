import uploads
import ./views/season_view { SeasonView }
import ./views/top_bar { Notices, TopBar }

view Page() {
  <uploads.DropZone class="app" on.files={top_bar.open_first(value)}>
    <TopBar/>
    <Notices/>
    <main>
      <SeasonView/>
    </main>
  </uploads.DropZone>
}
