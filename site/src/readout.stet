// The words that lie over the picture.
import ./survey { Survey }

pub view Figures(survey: Survey) {
  <dl>
    for (name, value) in survey.figures key name { <dt>{name}</dt><dd>{value}</dd> }
  </dl>
}

pub view Labels(survey: Survey) {
  for k, label in survey.labels key k {
    <span
      class="label {label.kind.name}"
      style.--x="{label.at.x.round()}px"
      style.top="{label.at.y.round()}px"
    >
      {label.kind.label}
    </span>
  }
  if survey.note is some(note) {
    <span class="note" style.--x="{note.at.x.round()}px" style.top="{note.at.y.round()}px">
      {note.text}
    </span>
  }
}
