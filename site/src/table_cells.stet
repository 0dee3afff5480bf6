// What the teacher's tables draw in their cells.
import ../../src/results { Standing }
import ./result_rows { PieceRow }

pub view Place(row: PieceRow) {
  if row.standing.place is some(place) {
    <span class="place">"{place}"</span>
    if row.place_label is some(label) { <small class="muted">" {label}"</small> }
  } else if row.place_label is some(label) {
    <span class="muted">{label}</span>
  }
}

// Says what the teacher has done to a piece or a verdict, if anything.
pub view Mark(label: Text?) {
  if label is some(text) { <small class="danger">" {text}"</small> }
}

pub view Bar(value: Int, max: Int, text: Str) {
  <span class="bar">
    <progress aria-hidden="true" max={max} value={value}></progress><span>{text}</span>
  </span>
}

// A piece's first lines, which open its sheet. `name` is "piece", or says which draft it is.
pub view Opening(standing: Standing, name: Str, on.open) {
  <button class="plain opening" aria-label="Read {standing.writer}'s {name}" on.click={on.open()}>
    <span class="excerpt">{standing.text}</span>
  </button>
}
