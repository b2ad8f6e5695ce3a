// The words that lie over the picture.
import browser
import ./labels { Kind, Label, Shape }
import ./survey { Survey }

pub view Figures(survey: Survey) {
  <dl>
    for (name, value) in survey.figures key name { <dt>{name}</dt><dd>{value}</dd> }
  </dl>
}

pub view Labels(survey: Survey) {
  var shapes = Map<Kind, Shape>()
  var digit_width = 0
  live shown = labels.to_show(survey.captions.filter_map(caption => {
    Label(caption, try @shapes.get(caption.kind), digit_width: @digit_width)
  }))

  // A label's size depends on the window and on the reader's fonts, so a hidden one is measured.
  fn measure(kind: Kind, specimen: HTMLElement) {
    observer = ResizeObserver(_ => @shapes[kind] = shape_of(specimen))
    observer.observe(specimen)
    observer.observe(document.document_element)
  }

  fn measure_digit(specimen: HTMLElement) {
    ResizeObserver(_ => @digit_width = width_of(specimen)).observe(specimen)
  }

  <span class="specimen" on.mount={measure_digit(element)}>"0"</span>
  for kind in Kind.all {
    <span class="specimen {kind.name}" on.mount={measure(kind, element)}>{kind.wording()}</span>
    for k, label in @shown.filter(it => it.caption.kind == kind) key k {
      frame = label.frame
      <span
        class="label {kind.name}"
        style.--x="{(frame.left + frame.right) / 2}px"
        style.--width="{frame.right - frame.left}px"
        style.top="{label.y}px"
      >
        {label.caption.text}
      </span>
    }
  }
  if survey.mark is some(at) {
    <span
      class="mark"
      role="img"
      aria-label="Drill here"
      style.left="{at.x}px"
      style.top="{at.y}px"
    ></span>
  }
  if survey.note is some(note) {
    <span
      class="note"
      class.long={note.second_line is not none}
      style.--x="{note.at.x.round()}px"
      style.top="{note.at.y.round()}px"
    >
      {note.text}
      if note.second_line is some(line) { <span>{line}</span> }
    </span>
  }
}

// A specimen's place is the window's top left corner, so its middle is pushed in by its margin.
fn shape_of(specimen: Element) -> Shape {
  box = specimen.get_bounding_client_rect()
  Shape {
    half_width: (box.width / 2).ceil().to_int_clamped(),
    top: box.top.floor().to_int_clamped(),
    bottom: box.bottom.ceil().to_int_clamped(),
    margin: (box.left + box.width / 2).round().to_int_clamped(),
    window_width: document.document_element.client_width,
    window_height: document.document_element.client_height,
  }
}

fn width_of(specimen: Element) -> Int {
  specimen.get_bounding_client_rect().width.ceil().to_int_clamped()
}
