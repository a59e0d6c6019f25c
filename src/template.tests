const example: Str = embed "../example/template.json"

// Returns why the example is refused once its first `good` is changed to `bad`.
fn fault(good: Str, bad: Str) -> Text {
  (before, after) = example.cut_text(good)
  _ = json.decode_strict<Template>(
    before + bad + (after else panic("it's in the example"))
  ) catch e {
    return "{e}"
  }

  "none"
}

test "a template that contradicts itself is refused" {
  for (good, bad, why) in [
    (`["body", "photo"]`, `["body", "terms"]`, "small print can't be in drop_order"),
    (`["body", "photo"]`, `["body", "body"]`, "drop_order has a slot twice"),
    (`["body", "photo"]`, `["body", "foto"]`, "drop_order names a slot that isn't in slots"),
    (`"name": "logo", "min`, `"name": "photo", "min`, "two slots have the same name"),
    (`"poster"`, `"banner"`, "two arrangements have the same name"),
    (`"slot", "name": "photo"`, `"slot", "name": "foto"`, "an arrangement names a slot that isn't"),
    (`"slot", "name": "photo"`, `"slot", "name": "logo"`, "an arrangement has a slot twice"),
    (`{"type": "slot", "name": "headline", "weight": 2},`, "", "must have every slot"),
    (`{"type": "slot", "name": "body"}`, `{"type": "row", "parts": []}`, "must have parts"),
    (`"min_size": 16`, `"min_size": 161`, "min_size can't be above max_size"),
    (`"min_aspect": 3`, `"min_aspect": 3, "max_aspect": 2.99`, "min_aspect can't be above"),
  ] {
    expect fault(good, bad).contains(why)
  }
}

test "an arrangement may leave out an optional slot" {
  expect fault(`{"type": "slot", "name": "body"},`, "") == "none"
}

test "an arrangement's hierarchy has to be possible with the slots that it leaves out too" {
  no_body = example.replace(`{"type": "slot", "name": "body"},`, "")
  levels = `"hierarchy": [{"slots": ["headline"]}, {"slots": ["body"], "percent": 8}], "min_aspect"`
  possible = no_body.replace(`"min_aspect"`, levels)

  // The body needs 12 pixels, and the headline has at most 160.
  expect json.try_decode<Template>(possible) is not none
  expect json.try_decode<Template>(possible.replace(`"percent": 8`, `"percent": 7`)) is none
}

test "rows and columns nest 8 deep" {
  body = `{"type": "slot", "name": "body"}`
  row = `{"type": "row", "parts": [`
  expect fault(body, row.repeat(6) + body + "]}".repeat(6)) == "none"
  expect fault(body, row.repeat(7) + body + "]}".repeat(7)).contains("at most 8 deep")
}

test "an ad can't be dropped down to nothing" {
  only_photo = `{"slots":[{"type":"picture","name":"a","min_width":1,"min_height":1}],"drop_order":[],"arrangements":[{"name":"a","root":{"type":"slot","name":"a"}}]}`
  expect json.try_decode<Template>(only_photo) is not none
  expect json.try_decode<Template>(only_photo.replace("[]", `["a"]`)) is none
}

fn chosen(template: Str, width: Int, height: Int) -> Text? {
  (try json.try_decode<Template>(template)).arrangement_for(Extent { width, height })?.name
}

test "a format gets the first arrangement whose limits it meets, which are inclusive" {
  expect chosen(example, 900, 300) == "banner" and chosen(example, 899, 300) == "poster"
  expect chosen(example, 800, 900) == "poster" and chosen(example, 799, 900) == "tile"

  upright = example.replace(`"name": "tile"`, `"name": "tile", "max_aspect": 0.75`)
  expect chosen(upright, 300, 400) == "tile" and chosen(upright, 301, 400) is none
}
