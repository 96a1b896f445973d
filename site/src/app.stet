// The page's frame.
import icons
import widgets/toasts
import widgets/tooltips
import ./buttons { IconButton }
import ./controls { Controls }
import ./sheet { Sheet }
import ./side { Side }
import ./studio

view Page() {
  <div class="studio dark">
    <header>
      <h1>"Threads " <em>"that slide"</em> " in pitch"</h1>
      <IconButton
        label="Undo"
        icon={icons.undo_2}
        disabled={not studio.can_undo}
        on.click={studio.undo()}
      />
      <IconButton
        label="Redo"
        icon={icons.redo_2}
        disabled={not studio.can_redo}
        on.click={studio.redo()}
      />
    </header>
    <main>
      <Sheet/>
      <Controls/>
    </main>
    <Side/>
    <tooltips.Tooltips/>
    <toasts.ToastList/>
  </div>
}
