// The sheet: the paper, with the chords' flags above it and the octaves down its side.
import ./drawing { Drawing }
import ./paper { highest, lowest, octave }
import ./placing { across, down }
import ./playhead { Playhead }
import ./ruler { Ruler }
import ./studio

pub view Sheet() {
  <div class="sheet">
    <div class="lane">
      for marker in studio.score.markers {
        <span class="flag" style.left="{across(F64(marker.time))}%">{marker.chord.symbol()}</span>
      }
    </div>
    <div class="octaves" aria-hidden="true">
      for pitch in lowest..=highest by octave {
        <span style.top="{down(pitch)}%">"C{pitch / octave - 1}"</span>
      }
    </div>
    <div class="paper"><Drawing/><Playhead/></div>
    <Ruler/>
  </div>
}
