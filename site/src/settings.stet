// The settings of the whole score.
import ./buttons { Choices }
import ./score { Bells, Length }
import ./studio

pub view Settings() {
  <Choices
    title="Bells where threads cross"
    labels={Bells.all.map(bells => bells.label.text())}
    chosen={Int(studio.score.bells)}
    on.choose={studio.change(it => it.bells = Bells.all[value])}
  />
  <Choices
    title="Length"
    labels={Length.all.map(length => "{length.seconds} s")}
    chosen={Int(studio.score.length)}
    on.choose={studio.change(it => it.length = Length.all[value])}
  />
  <label>
    <input
      type="checkbox"
      role="switch"
      on.keydown.space={event.stop_propagation()}  // A switch has no other key.
      checked={studio.score.chords_ring}
      on.change={studio.change(it => it.chords_ring = checked)}
    />
    "Let chords ring on"
  </label>
}
