// The bar along the top, which opens scores and sends them out.
import icons { Icon }
import widgets/menus
import ./buttons { IconButton }
import ./editing
import ./examples { Example }
import ./keys { KeyHelp }
import ./pointer
import ./score { Score }
import ./sharing
import ./studio

pub view Header() {
  <header>
    <h1>"Threads " <em>"that slide"</em> " in pitch"</h1>
    <IconButton
      label="Undo"
      icon={icons.undo_2}
      disabled={not (studio.can_undo or pointer.wants_second_guide)}
      on.click={editing.undo()}
    />
    <IconButton
      label="Redo"
      icon={icons.redo_2}
      disabled={not studio.can_redo}
      on.click={editing.redo()}
    />
    <menus.Menu class="ghost" aria-label="New score">
      view label() {
        <Icon name={icons.file_plus}/> <span class="wide-only">"New score"</span>
      }
      <Starter label="Blank paper" score={Score()}/>
      <hr/>
      for example in Example.all { <Starter label={example.label} score={example.score()}/> }
    </menus.Menu>
    <button class="ghost" aria-label="Copy link" on.click={sharing.copy_link()}>
      <Icon name={icons.link}/>
      <span class="wide-only">"Copy link"</span>
    </button>
    <button
      class="ghost"
      aria-label="Save sound"
      aria-busy={sharing.save_sound.running}
      disabled={studio.score.fans.is_empty()}
      on.click={sharing.save_sound()}
    >
      <Icon name={icons.download}/>
      <span class="wide-only">"Save sound"</span>
    </button>
    <KeyHelp/>
  </header>
}

// In a menu, Space picks the item and doesn't play.
view Starter(label: Str, score: Score) {
  <menus.MenuItem on.click={editing.start_from(score)} on.keydown.space={event.stop_propagation()}>
    {label}
  </menus.MenuItem>
}
