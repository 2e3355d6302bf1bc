test "a line is a post unless it says otherwise" {
  expect parse(`{"id":"b","parent":"a","author":"bo","text":"Hi","likes":3}`)
    == :post(NewPost { id: "b", parent: "a", author: "bo", text: "Hi" })
  expect parse(`{"type":"post","id":"a","parent":null,"text":""}`)
    == :post(NewPost { id: "a", parent: none, author: "anonymous", text: "" })
}

test "edits and deletions" {
  expect parse(`{"type":"edit","id":"a","text":"New"}`) == :edited("a", "New")
  expect parse(`{"type":"delete","id":"a"}`) == :deleted("a")
}

test "a number is an id, however long it is" {
  expect parse(`{"type":"delete","id":7}`) == :deleted("7")
  expect parse(`{"type":"delete","id":123456789012345678901}`) == :deleted("123456789012345678901")
}

test "a line that isn't an event is refused" {
  line = each(
    `{"id":"a","text":"cut of`,
    `["a"]`,
    `{"text":"no id"}`,
    `{"id":"","text":"empty id"}`,
    `{"id":"a"}`,
    `{"id":"a","parent":true,"text":"Hi"}`,
    `{"type":"edit","id":"a"}`,
    `{"type":"like","id":"a"}`,
  )
  expect parse(line) fails json.Error { .. }
}

test "any text is read back as it was written" (text: Text) {
  line = json.object().put("type", "edit").put("id", "a").put("text", text).finish()
  expect parse(line) == :edited("a", text)
}
