test "a line is read as a return" {
  filing = parse(
    `{"id":"a","deadline":"2027-04-15T23:00:00-01:00","features":["form:1040"],"document":""}`
  )
  expect filing.id == "a" and filing.features == ["form:1040"]
  expect "{filing.deadline}" == "2027-04-16T00:00:00.000Z"
}

test "an attempt is a whole number from 1" {
  fields = `{"id":"a","deadline":"2027-04-15T00:00:00Z","features":[],"document":""`
  expect parse(fields + "}") == parse(fields + `,"attempt":1}`)
  expect parse(fields + `,"attempt":12}`).agency_id() == "a~12"
  expect parse(
    fields + `,"attempt":` + each("0", "-1", "1.5", `"2"`, "null") + "}"
  ) fails json.Error { .. }
}

test "a line with a missing, empty or unknown field is refused" {
  line = each(
    `{"id":"a","features":[],"document":""}`,
    `{"id":"","deadline":"2027-04-15T00:00:00Z","features":[],"document":""}`,
    `{"id":"a","deadline":"2027-04-15T00:00:00Z","features":[""],"document":""}`,
    `{"id":"a","deadline":"2027-04-15T00:00:00Z","features":[],"document":"","documnet":"x"}`,
  )
  expect parse(line) fails json.Error { .. }
}

test "nothing that a return needs is made up, whichever field is left out or null" (drawn: Return) {
  var fields = Map<Text, Text>()
  fields["id"] = json.quote(drawn.id)
  fields["deadline"] = json.encode(drawn.deadline)
  fields["features"] = json.encode(drawn.features)
  fields["document"] = json.quote(drawn.document)
  expect parse(line_of(fields)) == Return { ..drawn, attempt: 1, send_anyway: false }

  missing = each("id", "deadline", "features", "document")
  if each(false, true) { fields[missing] = "null" } else { _ = fields.swap_remove(missing) }
  expect parse(line_of(fields)) fails json.Error { .. }
}

fn line_of(fields: Map<Text, Text>) -> Text {
  "\{" + fields.map((name, value) => "{json.quote(name)}:{value}").join(",") + "}"
}
