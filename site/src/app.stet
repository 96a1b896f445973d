// The page's frame.
import ./sheet { Sheet }

view Page() {
  <div class="studio dark">
    <header>
      <h1>"Threads " <em>"that slide"</em> " in pitch"</h1>
    </header>
    <main>
      <Sheet/>
    </main>
  </div>
}
