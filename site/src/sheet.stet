// The sheet: the paper, with the chords' flags above it and the octaves down its side.
import ./drawing { Drawing }
import ./paper { Pitch, highest, last_tick, lowest, octave }
import ./studio

pub view Sheet() {
  <div class="sheet">
    <div class="lane">
      for marker in studio.score.markers {
        <span class="flag" style.left="{across(F64(marker.time))}%">{marker.chord.symbol()}</span>
      }
    </div>
    <div class="octaves" aria-hidden="true">
      for pitch in lowest..=highest by octave {
        <span style.top="{down(pitch)}%">"C{pitch / octave - 1}"</span>
      }
    </div>
    <div class="paper"><Drawing/></div>
  </div>
}

// These give a place on the paper as percentages, from its left and from its top.
pub fn across(time: F64) -> F64 { time * 100.0 / F64(last_tick) }
pub fn down(pitch: Pitch) -> F64 { F64(highest - pitch) * 100.0 / F64(highest - lowest) }
