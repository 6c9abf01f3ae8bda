// The whole reports and CSVs that tests compare with.

const files = embed "../test/expected/"

pub fn expected_output(name: Str) -> Text {
  (_, bytes) = files.first_where(file => file.0 == name) else panic("it's in test/expected/")
  bytes.utf8() else panic("it's text")
}
