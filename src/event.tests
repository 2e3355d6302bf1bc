test "a line is a post unless it says otherwise" {
  expect parse(`{"id":"b","parent":"a","author":"bo","text":"Hi","likes":3}`)
    == :post(NewPost { id: "b", parent: "a", author: "bo", text: "Hi" })
  expect parse(`{"type":"post","id":"a","parent":null,"text":""}`)
    == :post(NewPost { id: "a", parent: none, author: "anonymous", text: "" })
}

test "edits and deletions" {
  expect parse(`{"type":"edit","id":"a","text":"New"}`) == :edited("a", "New")
  expect parse(`{"type":"delete","id":"a"}`) == :deleted("a")
}

test "a number is an id, however long it is" {
  expect parse(`{"type":"delete","id":7}`) == :deleted("7")
  expect parse(`{"type":"delete","id":123456789012345678901}`) == :deleted("123456789012345678901")
}

test "a line that isn't an event is refused" {
  line = each(
    `{"id":"a","text":"cut of`,
    `["a"]`,
    `{"text":"no id"}`,
    `{"id":"","text":"empty id"}`,
    `{"id":"a"}`,
    `{"id":"a","parent":true,"text":"Hi"}`,
    `{"type":"edit","id":"a"}`,
    `{"type":"like","id":"a"}`,
  )
  expect parse(line) fails json.Error { .. }
}

test "any text is read back as it was written" (text: Text) {
  line = json.object().put("type", "edit").put("id", "a").put("text", text).finish()
  expect parse(line) == :edited("a", text)
}

// There are few digits, so that two numbers are often alike. The long runs are more than a float or
// an Int holds.
table Digits | text: Str {
  zero       | "0"
  zeros      | "000"
  one        | "1"
  ten        | "10"
  one_after  | "01"
  long_one   | "1000000000000000000001"
  long_two   | "1000000000000000000002"
  long_after | "0000000000000000000001"
}

table Exponent | text: Str {
  absent       | ""
  zero         | "e0"
  ten          | "e10"
  signed       | "E-10"
}

data Number { is_negative: Bool, whole: Digits, fraction: Digits?, exponent: Exponent }
  where whole is not :zeros | :one_after | :long_after

fn Number.text(self) -> Text {
  fraction = if @fraction is some(digits) { ".{digits.text}" } else { "" }
  "{if @is_negative { "-" } else { "" }}{@whole.text}{fraction}{@exponent.text}"
}

fn Number.without_zeros(self) -> Number {
  if @fraction is some(:zero | :zeros) { Number { ..self, fraction: none } } else { self }
}

// Returns the id that each kind of field gives for this JSON.
fn ids_for(value: Str) -> List<Text?> {
  [
    `{"id":ID,"parent":ID,"text":""}`,
    `{"type":"edit","id":ID,"text":""}`,
    `{"type":"delete","id":ID}`,
  ].flat_map(line => match parse(line.replace("ID", value)) {
    :post(new) => List<Text?>.filled(1, new.id) + [new.parent]
    :edited(id, _) | :deleted(id) => List<Text?>.filled(1, id)
  })
}

// So no two numbers of different value have one id, since each id reads back as its number.
test "a number's id is just as it's written, but for a fraction of zeros" (number: Number) {
  expect ids_for(number.text()).all(id => id == number.without_zeros().text())
  expect ids_for("\"{number.text()}\"").all(id => id == number.text())
}
