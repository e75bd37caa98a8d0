// The claims about what's printed take this layout on trust.
test "wrapping keeps every word, in order" (words: List<Text>, copies: u8) {
  text = "{words.join(" ")} and so on\n".repeat(Int(copies) % 20)
  expect hanging("Me: ", text).words().list().join("") == "Me:" + text.words().list().join("")
}

test "a heading has its whole title" (title: Text) {
  expect heading(title).starts_with("\n-- {title} ")
}
