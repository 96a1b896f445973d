// The page's frame.
import widgets/toasts
import widgets/tooltips
import ./controls { Controls }
import ./header { Header }
import ./keys
import ./sharing { VisitNotice }
import ./sheet { Sheet }
import ./side { Side }

view Page() {
  <div class="studio dark" on.keydown={keys.press(event)}>
    <Header/>
    <VisitNotice/>
    <main>
      <Sheet/>
      <Controls/>
    </main>
    <Side/>
    <tooltips.Tooltips/>
    <toasts.ToastList/>
  </div>
}
