// The bar along the top, which opens scores and sends them out.
import icons { Icon }
import widgets/menus
import ./buttons { IconButton }
import ./editing
import ./examples { Example }
import ./keys { KeyHelp }
import ./pointer
import ./score { Score }
import ./sharing
import ./studio

pub view Header() {
  <header>
    <h1>"Threads " <em>"that slide"</em> " in pitch"</h1>
    <IconButton
      label="Undo"
      icon={icons.undo_2}
      disabled={not (studio.can_undo or pointer.wants_second_guide)}
      on.click={editing.undo()}
    />
    <IconButton
      label="Redo"
      icon={icons.redo_2}
      disabled={not studio.can_redo}
      on.click={editing.redo()}
    />
    <Tool label="Blank paper" icon={icons.file} on.click={editing.start_from(Score())}/>
    <ExampleMenu/>
    <Tool label="Copy link" icon={icons.link} on.click={sharing.copy_link()}/>
    <Tool
      label="Save sound"
      icon={icons.download}
      aria-busy={sharing.save_sound.running}
      disabled={studio.score.fans.is_empty()}
      on.click={sharing.save_sound()}
    />
    <KeyHelp/>
  </header>
}

// A narrow window has room only for the icon.
view Tool(label: Str, icon: icons.Drawing, ...button) {
  <button class="ghost" aria-label={label} ...><Icon name={icon}/><span>{label}</span></button>
}

view ExampleMenu() {
  <menus.Menu class="ghost" aria-label="Examples">
    view label() { <Icon name={icons.library}/><span>"Examples"</span> }
    for example in Example.all {
      <ScoreItem label={example.label} score={example.score()}/>
    }
    for at, score in studio.shelved key at {
      fans = score.fans.size.with_noun("fan", "fans")
      chords = score.markers.size.with_noun("chord", "chords")
      <ScoreItem label="Your score of {fans} and {chords}" score={score}/>
    }
  </menus.Menu>
}

// In a menu, Space picks the item and doesn't play.
view ScoreItem(label: Str, score: Score) {
  <menus.MenuItem on.click={editing.start_from(score)} on.keydown.space={event.stop_propagation()}>
    {label}
  </menus.MenuItem>
}
