// Made-up collections to try. Each is written out as text, and read like any pasted table.
import random { Rng }
import ./plane { Turn }
import ./shapes { Shape }
import ./source { Source }
import ./vector { Vector }

// `fingerprint` is that of its cloud.
pub table Sample | title: Str  | one: Str | rows: Int | fingerprint: Str {
  shells         | "Seashells" | "Shell"  | 520       | "8-79b0ffd6d773f8cc"
  cheeses        | "Cheeses"   | "Cheese" | 480       | "7-88db02ed8ee7e3aa"
  buttons        | "Buttons"   | "Button" | 640       | "6-5b307253c64ffc65"
}

data Measure { name: Text, mean: F64, spread: F64, places: Int = 1 }

// A shape that's hidden in two columns, with a column of words that names its parts.
data Secret { shape: Shape, across: Int, up: Int, label: Text, parts: List<Text> }

// `blends` are pairs of columns to mix, so that no two columns alone show a secret.
data Design { measures: List<Measure>, secrets: List<Secret>, blends: List<(Int, Int, F64)> }

pub fn Sample.source(self) -> Source {
  design = design_of(self)
  var rng = random.new(Int(self) + 1)
  names = [Text(@one)]
    + design.secrets.map(secret => secret.label)
    + design.measures.map(measure => measure.name)
  var lines: List<Text> = [names.join(",")]
  for number in 1..=@rows {
    var cells = ["{@one} {number}"] + make_row(design, edit rng)

    // Real notebooks have gaps.
    if number % 150 == 0 {
      cells[cells.size - number / 150] = if number == 300 { "smudged" } else { "" }
    }

    lines.push(cells.join(","))
  }

  Source { title: @title, text: lines.join("\n") }
}

fn make_row(design: Design, edit rng: Rng) -> List<Text> {
  size = design.measures.size
  var values = vector.at_random(size, edit rng), cells = List<Text>()
  for secret in design.secrets {
    spot = secret.shape.pick(secret.parts.size, edit rng)
    values[secret.across] = spot.x
    values[secret.up] = spot.y
    cells.push(secret.parts[spot.part])
  }

  for (a, b, degrees) in design.blends {
    turn = Turn {
      from: vector.axis(size, a),
      to: vector.axis(size, b),
      angle: degrees.to_radians(),
    }

    values = turn.carry(values)
  }

  for i, measure in design.measures {
    cells.push((measure.mean + measure.spread * values[i]).to_fixed(measure.places))
  }

  cells
}

fn design_of(sample: Sample) -> Design {
  match sample {
    :shells => shells
    :cheeses => cheeses
    :buttons => buttons
  }
}

const shells = Design {
  measures: [
    Measure { name: "Length (mm)", mean: 42.0, spread: 7.0 },
    Measure { name: "Width (mm)", mean: 27.0, spread: 4.5 },
    Measure { name: "Spire (mm)", mean: 14.0, spread: 2.8 },
    Measure { name: "Weight (g)", mean: 11.0, spread: 2.2, places: 2 },
    Measure { name: "Lip (mm)", mean: 1.9, spread: 0.35, places: 2 },
    Measure { name: "Rib gap (mm)", mean: 2.6, spread: 0.5, places: 2 },
    Measure { name: "Hue (°)", mean: 38.0, spread: 8.0 },
    Measure { name: "Gloss (%)", mean: 52.0, spread: 11.0 },
  ],
  secrets: [
    Secret {
      shape: :clumps,
      across: 0,
      up: 2,
      label: "Species",
      parts: ["Whelk", "Cockle", "Limpet", "Cowrie", "Periwinkle"],
    },
    Secret {
      shape: :ring,
      across: 4,
      up: 6,
      label: "Season",
      parts: ["Spring", "Summer", "Autumn", "Winter"],
    },
  ],
  blends: [(0, 1, -48.0), (2, 3, 40.0), (4, 7, 42.0), (6, 5, -50.0), (1, 3, 20.0), (3, 4, 22.0)],
}

const cheeses = Design {
  measures: [
    Measure { name: "Fat (%)", mean: 28.0, spread: 4.0 },
    Measure { name: "Protein (%)", mean: 22.0, spread: 3.0 },
    Measure { name: "Moisture (%)", mean: 42.0, spread: 5.0 },
    Measure { name: "Salt (%)", mean: 1.8, spread: 0.3, places: 2 },
    Measure { name: "Acidity (pH)", mean: 5.3, spread: 0.25, places: 2 },
    Measure { name: "Age (days)", mean: 160.0, spread: 35.0, places: 0 },
    Measure { name: "Cave (°C)", mean: 11.0, spread: 1.6 },
  ],
  secrets: [
    Secret { shape: :clumps, across: 0, up: 1, label: "Milk", parts: ["Cow", "Goat", "Sheep"] },
    Secret {
      shape: :rings,
      across: 3,
      up: 5,
      label: "Rind",
      parts: ["Bloomy", "Washed", "Washed"],
    },
  ],
  blends: [(0, 2, -52.0), (1, 4, 52.0), (3, 6, 48.0), (5, 2, -45.0), (4, 6, 40.0)],
}

const buttons = Design {
  measures: [
    Measure { name: "Width (mm)", mean: 18.0, spread: 3.0, places: 2 },
    Measure { name: "Depth (mm)", mean: 3.2, spread: 0.5, places: 2 },
    Measure { name: "Weight (g)", mean: 2.1, spread: 0.4, places: 2 },
    Measure { name: "Hole (mm)", mean: 1.8, spread: 0.25, places: 2 },
    Measure { name: "Shine (%)", mean: 55.0, spread: 10.0 },
    Measure { name: "Price (p)", mean: 60.0, spread: 12.0 },
  ],
  secrets: [
    Secret {
      shape: :face,
      across: 0,
      up: 1,
      label: "Material",
      parts: ["Brass", "Coral", "Glass"],
    },
    Secret {
      shape: :spiral,
      across: 3,
      up: 4,
      label: "Era",
      parts: ["Georgian", "Victorian", "Edwardian", "Modern"],
    },
  ],
  blends: [(0, 2, 45.0), (3, 5, -45.0), (1, 5, 40.0), (4, 2, 40.0)],
}
