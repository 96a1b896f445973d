// Buttons that several parts of the page use.
import icons { Icon }

pub view IconButton(label: Str, icon: icons.Drawing, ...button) {
  <button class="ghost icon" aria-label={label} data-tip={label} ...><Icon name={icon}/></button>
}

// A titled grid of plain buttons, which it gives their size and shape.
pub view ButtonGrid(title: Str, columns: Int, children: view(), ...div) {
  <fieldset>
    <legend>{title}</legend>
    <div class="button-grid" style.--columns={columns} ...>children()</div>
  </fieldset>
}

// A grid of buttons, of which one is chosen. It sends the index of the one that's pressed.
pub view Choices(title: Str, labels: [Text], chosen: Int, columns: Int? = none, on.choose: Int) {
  <ButtonGrid class="choices" title={title} columns={columns else labels.size}>
    for index, label in labels key index {
      <button class="plain" aria-pressed={index == chosen} on.click={on.choose(index)}>
        {label}
      </button>
    }
  </ButtonGrid>
}
