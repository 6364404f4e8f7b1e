// The lines of a form in which a person's other names are added, corrected and removed.
import icons { Icon }
import ../rules/records { OtherName }

pub data NameLine { name: Text = "", since: Text = "" }

pub fn NameLine.of(other: OtherName) -> NameLine {
  NameLine { name: other.name, since: other.since.map(year => "{year}") else "" }
}

pub view OtherNameFields(edit lines: List<NameLine>) {
  fn add() {
    @lines.push(NameLine {})
    Window.focus("other-name-{@lines.size}")
  }

  fn remove(at: Int) {
    _ = @lines.remove(at)
    Window.focus("add-other-name")
  }

  <div class="other-names" role="group" aria-label="Other names">
    if not @lines.is_empty() {
      <div class="line heads" aria-hidden="true">
        <span>"Other names"</span><span>"Taken in"</span>
      </div>
    }
    for at in 0..@lines.size {
      <div class="line">
        <input
          id="other-name-{at + 1}"
          aria-label="Other name {at + 1}"
          value={edit @lines[at].name}
        />
        <input
          inputmode="numeric"
          aria-label="Year of other name {at + 1}"
          placeholder="Year, if any"
          value={edit @lines[at].since}
        />
        <button
          type="button"
          class="ghost icon"
          aria-label="Remove other name {at + 1}"
          on.click={remove(at)}
        >
          <Icon name={icons.x}/>
        </button>
      </div>
    }
    <button id="add-other-name" type="button" class="small" on.click={add()}>
      <Icon name={icons.plus}/>"Add another name"
    </button>
  </div>
}
