// Types a project as a plan. It's written from the spec, and calls none of the program's code.
import random
import ./projects { Project }

fn in_grams(weight: Int) -> Text { "{weight / 1_000}.{(weight % 1_000 / 10).zero_pad(2)} g" }

pub fn typed(project: Project) -> Text {
  var text = "end margin: {project.margin} mm\nhole spacing: {project.spacing} mm\nclearance: {project.clearance} mm\n"
  text.add("max counterweight: {in_grams(project.max_counterweight)}\n")
  for name, it in project.pieces {
    text.add("piece {name}: {in_grams(it.weight)}, {it.size} mm\n")
  }

  for name, it in project.rods {
    text.add("rod {name}: {in_grams(it.weight)}, {it.size} mm\n")
  }

  for name, parts in project.arms {
    on = if project.chosen_rods.get(name) is some(rod) { " on {rod}" } else { "" }
    text.add("arm {name}{on}: {parts.join(", ")}\n")
  }

  text
}

// The same plan as a careless typist would write it. The pieces and the rods keep their order and
// their spelling, which the list repeats.
pub fn typed_untidily(project: Project, edit rng: random.Rng) -> Text {
  var lines = List<Text>(), others = List<Text>()
  for line in typed(project).lines() {
    (head, some(values)) = line.cut(':') else panic("a line has a colon")
    var words = head.words().list().map(word => "{word}")
    is_wood = words[0] is "piece" | "rod"
    for at, edit word in words {
      if at != 1 and rng.below(2) == 0 { word = word.upper_ascii() }
    }

    var items = values.split(',').list().map(item => "{item}")
    if is_wood { rng.shuffle(edit items) }
    for edit item in items {
      if rng.below(2) == 0 { item = item.upper_ascii().replace(" ", "") }
    }

    ending = ["\n", "\r\n", " # piece x: 1 g, 1 mm\n", "\n\t\n"][rng.below(4)]
    untidy = " {words.join(" \t")} :{items.join(",")}{ending}"
    if is_wood { lines.push(untidy) } else { others.push(untidy) }
  }

  for line in others { lines.insert(rng.below(lines.size + 1), line) }
  lines.join("")
}
