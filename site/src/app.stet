import icons { Icon }
import ./views/season_view { SeasonView }

view Page() {
  <div class="app">
    <header class="top">
      <h1><Icon name={icons.fish}/>"Room in the Pen"</h1>
    </header>
    <main>
      <SeasonView/>
    </main>
  </div>
}
