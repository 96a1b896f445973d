// The page's frame.
import widgets/tooltips
import ./controls { Controls }
import ./sheet { Sheet }

view Page() {
  <div class="studio dark">
    <header>
      <h1>"Threads " <em>"that slide"</em> " in pitch"</h1>
    </header>
    <main>
      <Sheet/>
      <Controls/>
    </main>
    <tooltips.Tooltips/>
  </div>
}
