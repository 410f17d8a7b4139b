import ./views/data_card { DataCard }
import ./views/summary { Summary }
import ./views/top_bar { TopBar }

view Page() {
  <div class="page">
    <TopBar/>
    <main>
      <Summary/>
      <DataCard/>
    </main>
  </div>
}
