// The panel beside the sheet. It lists the fans, and has the controls for whatever is selected.
import icons { Icon }
import ./chord_panel { ChordPanel }
import ./editing
import ./fan_panel { FanPanel }
import ./settings { Settings }
import ./studio

pub view Side() {
  <aside aria-label="Editing">
    <section>
      <div class="adders">
        <button on.click={editing.add_fan()}><Icon name={icons.plus}/>"Add fan"</button>
        <button on.click={editing.add_marker()}><Icon name={icons.plus}/>"Add chord"</button>
      </div>
      <FanList/>
    </section>
    <section class="selected" tabindex="-1">
      if studio.selected_fan is some(fan) {
        <FanPanel fan={fan}/>
      } else if studio.selected_marker is some(marker) {
        <ChordPanel marker={marker}/>
      } else {
        <Instructions/>
      }
    </section>
    <section><Settings/></section>
  </aside>
}

view FanList() {
  <div class="fans" role="group" aria-label="Fans">
    for fan in studio.score.fans {
      is_selected = studio.selection == :fan(fan.silk)
      <button
        class="plain"
        aria-pressed={is_selected}
        style.--silk={fan.silk.color}
        on.click={studio.select(if is_selected { :nothing } else { :fan(fan.silk) })}
      >
        {fan.silk.label}
      </button>
    }
  </div>
}

view Instructions() {
  <h2>"Every line is a player"</h2>
  <p class="muted">
    "Time runs across and pitch runs up, so a straight thread is one steady slide."
  </p>
  <ol>
    <li>
      <b>"Drag two lines"</b>
      " on the score, and threads stretch between them. Click a fan to reshape it."
    </li>
    <li><b>"Click above the score"</b> " to pin a chord. The threads tilt to meet its notes."</li>
    <li><b>"Press Play,"</b> " or drag along the ruler to hold any moment."</li>
  </ol>
}
