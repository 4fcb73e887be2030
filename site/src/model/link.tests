const tired = Camera { first_tension: 87 }

expect query_for(tired) == "first=87&second=100"
expect query_for(Camera { ..tired, name: "Zorki" }) == "first=87&second=100&name=Zorki"

expect ["/?a=1?#b?c", "/?a", "/#b?c", "/"].map(address => "{query_of(address)}")
  == ["a=1?", "a", "", ""]

test "a link opens the camera that it was made from" (camera: Camera) {
  expect read_link(query_for(camera)) == :intact(camera)
}

test "a name is kept exactly, and can't end the query or add to it" {
  name = each("Zoë's <b>FED</b> #2 & 50%+", " a  b ", "x&first=60", "%41?", "📷".repeat(40))
  query = query_for(Camera { ..tired, name })
  expect read_link(query) == :intact(Camera { ..tired, name })
  expect not query.has('#') and not query.has(' ')
}

test "other parameters are ignored" {
  expect read_link(each("", "from=mail", "First=87&names=x")) == :absent
  expect read_link(each("first=87&second=100&from=mail", "a&second=100&name=&first=87"))
    == :intact(tired)
}

test "a link is damaged if it lacks a spring, or has one that isn't from 60 to 140" {
  expect read_link(each("first=87", "second=100", "name=Zorki", "name=", "first")) == :damaged
  bad = each("59", "141", "87.5", "87.0", "", "-87", "+87", "1e2", "87x", "99999999999999999999")
  expect read_link("first={bad}&second=100") == :damaged
  expect read_link("first=100&second={bad}") == :damaged
}

test "a link is damaged if its name has over 40 characters, however many bytes they take" {
  letter = each("a", "ë", "📷")
  expect read_link("first=60&second=140&name={letter.repeat(40).percent_encode()}")
    == :intact(Camera { first_tension: 60, second_tension: 140, name: letter.repeat(40) })
  expect read_link("first=60&second=140&name={letter.repeat(41).percent_encode()}") == :damaged
}
