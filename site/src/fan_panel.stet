// The controls for the selected fan.
import icons { Icon }
import ./buttons { Choices }
import ./editing
import ./fan { Fan, Section, ThreadCount, fewest_threads, most_threads }
import ./studio

pub view FanPanel(fan: Fan) {
  <h2 style.color={fan.silk.color}>"{fan.silk.label} fan"</h2>
  <label>
    <span class="row">"Threads" <output class="end">{fan.count}</output></span>
    <input
      type="range"
      aria-label="Threads"
      min={fewest_threads}
      max={most_threads}
      value={Int(fan.count)}
      on.input={set_count(value)}
      on.change={studio.end_run()}
    />
  </label>
  <Choices
    title="Played by"
    labels={Section.all.map(section => section.label.text())}
    chosen={Int(fan.section)}
    on.choose={editing.change_fan(it => it.section = Section.all[value])}
  />
  <div class="row">
    <button
      data-tip="Join the guides the other way round"
      on.click={editing.change_fan(it => it = it.twisted())}
    >
      <Icon name={icons.shuffle}/>
      "Twist"
    </button>
    <button class="ghost end" on.click={editing.remove_selected()}>
      <Icon name={icons.trash_2}/>
      "Remove fan"
    </button>
  </div>
}

fn set_count(number: Int) {
  count = ThreadCount.of(number) else return
  editing.change_fan(it => it.count = count, run: "count")
}
