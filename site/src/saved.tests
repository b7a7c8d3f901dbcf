fn through_text(patterns: Patterns) -> Patterns {
  json.decode<SavedDies>(json.encode(SavedDies.of(patterns))).patterns()
}

fn bits_of(dab: Dab) -> (Tool, u32, u32) { (dab.tool, dab.at.x.bits(), dab.at.y.bits()) }

test "any dies are read back just as they were saved" (patterns: Patterns) {
  for k, pattern in through_text(patterns) {
    expect pattern.design == patterns[k].design
    expect pattern.dabs.map(bits_of) == patterns[k].dabs.map(bits_of)
  }
}

const star_text = `{"design":{"motif":"star","legend":"A","relief":40},"cuts":[{"tool":"gouge","places":"AACAPwAAAMA="}]}`

test "dies that were saved earlier can be read, and damaged ones can't" {
  text = "\{\"obverse\":{star_text},\"reverse\":{star_text}}"
  expect json.decode<SavedDies>(text).patterns()[1] == Pattern {
    design: Design { motif: :star, legend: "A", relief: 40 },
    dabs: [Dab { tool: :gouge, at: vec2(1, -2) }],
  }

  (good, bad) = each(("40", "20"), ("gouge", "drill"), ("AACAPwAAAMA=", "AACAPw=="), ("cuts", "x"))
  expect json.try_decode<SavedDies>(text.replace(good, bad)) is none
}

test "a thousand lines across a die fit in a browser's storage" {
  design = Design { motif: :plain, legend: "" }
  dabs =
    List.filled_by(333_000, k => Dab { tool: :graver, at: vec2(F32(k % 333) * 0.6 - 100, 1.1) })
  expect json.encode(SavedDies.of([Pattern { design, dabs }, Pattern { design }])).size < 4_000_000
}
