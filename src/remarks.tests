// Shows each remark as whom it's about, with its preamble in brackets.
fn outline(line: Str) -> List<Text> {
  split(line).map(remark => {
    (preamble, words) = (remark.preamble.join([]).join(" "), remark.phrases.join([]).join(" "))
    "{remark.about.map(person => person.called).join("+")}: [{preamble}] {words}"
  })
}

expect outline("The wind is high") == []
expect outline("You hag, Una") == ["Una: [you hag] una"]
expect outline("Morag and Una snore") == ["Morag+Una: [] morag and una snore"]
expect outline("Morag snores, and Una too") == ["Morag+Una: [] morag snores"]
expect outline("Oh Morag, but Una hums") == ["Morag: [] oh morag", "Una: [] but una hums"]
expect outline("Una snores. You hag, Una") == ["Una: [] una snores you hag"]

expect outline("Morag and Una snore. You hag, Una")
  == ["Morag+Una: [] morag and una snore", "Una: [you hag] una"]
