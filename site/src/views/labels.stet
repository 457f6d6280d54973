// How a label is shown. Each has a hue, from which the style sheets make its tint and its ink.
import ../rules/round { Label }

const hues = [250, 55, 150, 330, 195, 20, 100, 290]

pub fn hue_of(label: Size) -> Int { hues[label % hues.size] + label / hues.size * 15 }

pub view LabelChip(labels: [Label], label: Size) {
  <span class="label-chip hued" style.--hue={hue_of(label)}>{labels[label].name}</span>
}
