// README.md has to show the examples just as they're tested.

const readme: [u8] = embed "../README.md"
const examples = embed "../examples/"

test "README.md shows all of each example, from its import on" {
  for (name, source) in examples {
    if not name.ends_with(".stet") { continue }
    code = source.cut_bytes("import flowlet").1 else panic("an example imports the package")
    expect readme.contains(concat(["```stet\nimport net/flowlet", code, "```\n"]))
  }
}
