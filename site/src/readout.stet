// The words that lie over the picture.
import browser
import ./labels { Label, Shape }
import ./landmarks { Kind }
import ./survey { Survey }

pub view Figures(survey: Survey) {
  <dl>
    for (name, value) in survey.figures key name { <dt>{name}</dt><dd>{value}</dd> }
  </dl>
}

pub view Labels(survey: Survey) {
  var shapes = Map<Kind, Shape>()
  live shown = labels.to_show(survey.markers.filter_map(marker => {
    (x, y) = (marker.at.x.round().to_int_clamped(), marker.at.y.round().to_int_clamped())
    Label(marker.kind, x, y, try @shapes.get(marker.kind))
  }))

  // A label's size depends on the window and on the reader's fonts, so a hidden one is measured.
  fn measure(kind: Kind, specimen: HTMLElement) {
    observer = ResizeObserver(_ => @shapes[kind] = shape_of(specimen))
    observer.observe(specimen)
    observer.observe(document.document_element)
  }

  for kind in Kind.all {
    <span class="specimen {kind.name}" on.mount={measure(kind, element)}>{kind.label}</span>
    for k, label in @shown.filter(it => it.kind == kind) key k {
      <span class="label {kind.name}" style.--x="{label.x}px" style.top="{label.y}px">
        {kind.label}
      </span>
    }
  }
  if survey.note is some(note) {
    <span
      class="note"
      class.long={note.second_line is not none}
      style.--x="{note.at.x.round()}px"
      style.top="{note.at.y.round()}px"
    >
      {note.text}
      if note.second_line is some(line) { <span>{line}</span> }
    </span>
  }
}

// A specimen's place is the window's top left corner, so its middle is pushed in by its margin.
fn shape_of(specimen: Element) -> Shape {
  box = specimen.get_bounding_client_rect()
  Shape {
    half_width: (box.width / 2).ceil().to_int_clamped(),
    top: box.top.floor().to_int_clamped(),
    bottom: box.bottom.ceil().to_int_clamped(),
    margin: (box.left + box.width / 2).round().to_int_clamped(),
    window_width: document.document_element.client_width,
  }
}
