// These tests break each rule in `State.rules` on purpose. The routes never do, so nothing else
// would notice if a rule were weakened or removed.

import json

const plain_font = Font { units_per_em: 1000, widths: Map(), default_width: 500 }

fn add_font(edit state: State, studio: Str, name: Str) {
  state.fonts.put((studio, name), Private(studio, plain_font))
}

const example_template: Str = embed "../example/template.json"

fn add_template(edit state: State, studio: Str, name: Str) {
  template = json.try_decode<Template>(example_template) else panic("the example is valid")
  state.templates.put((studio, name), Private(studio, template))
}

fn add_campaign(edit state: State, studio: Str, name: Str) {
  formats = [campaign.Format { name: "square", width: 200, height: 200 }]
  state.campaigns.put((studio, name), Private(studio, Campaign { template: "seasonal", formats }))
}

// Returns whether the rules let `user_id` make this edit, when Ann's studio has one font, Di is
// an art director there, and Cy is a copywriter.
fn is_allowed(user_id: Str, make_edit: fn(edit State)) -> Bool {
  var before = State {}
  add_font(edit before, "ann", "sans")
  before.seats.put(("ann", "di"), Seat { role: :art_director })
  before.seats.put(("ann", "cy"), Seat { role: :copywriter })
  var after = copy before, tx = saved_state.fake_tx(user_id, Moment.epoch())
  make_edit(edit after)
  saved_state.run_rules(before, after, edit tx)
  tx.broken_rule is none
}

test "only its owner changes who works in a studio, though anyone may leave" {
  user = each("ann", "di", "cy", "bo")
  promote = Seat { role: :art_director }
  expect is_allowed(user, state => state.seats.put(("ann", "cy"), promote)) == (user == "ann")
  expect is_allowed(user, state => state.seats.put(("ann", "bo"), promote)) == (user == "ann")
  expect is_allowed(user, state => state.seats.remove(("ann", "cy"))) == (user is "ann" | "cy")
}

test "only an art director changes fonts and templates" {
  user = each("ann", "di", "cy", "bo")
  may = user is "ann" | "di"
  expect is_allowed(user, state => add_template(edit state, "ann", "seasonal")) == may
  expect is_allowed(user, state => add_font(edit state, "ann", "serif")) == may
  expect is_allowed(user, state => state.fonts.remove(("ann", "sans"))) == may
}

test "only those who work in a studio change its campaigns" {
  user = each("ann", "di", "cy", "bo")
  expect is_allowed(user, state => add_campaign(edit state, "ann", "summer")) == (user != "bo")
}

test "a studio has at most 100 people besides its owner" {
  seat = Seat { role: :copywriter }
  expect is_allowed("ann", state => for i in 2..100 { state.seats.put(("ann", "{i}"), seat) })
  expect not is_allowed("ann", state => for i in 2..101 { state.seats.put(("ann", "{i}"), seat) })
}

test "a document belongs to the studio that it's filed under" {
  expect not is_allowed("bo", state => state.fonts.put(("bo", "sans"), Private("ann", plain_font)))
}

test "a font that's in use isn't deleted" {
  expect not is_allowed("ann", state => {
    add_template(edit state, "ann", "seasonal")
    state.fonts.remove(("ann", "sans"))
  })
}

test "a studio keeps to its quotas" {
  expect is_allowed("ann", state => for i in 0..1_000 { add_campaign(edit state, "ann", "{i}") })
  expect not is_allowed(
    "ann",
    state => for i in 0..1_001 { add_campaign(edit state, "ann", "{i}") },
  )
  expect is_allowed("ann", state => for i in 0..200 { add_template(edit state, "ann", "{i}") })
  expect not is_allowed("ann", state => for i in 0..201 { add_template(edit state, "ann", "{i}") })
  expect is_allowed("ann", state => for i in 1..100 { add_font(edit state, "ann", "{i}") })
  expect not is_allowed("ann", state => for i in 1..101 { add_font(edit state, "ann", "{i}") })
}

test "a removed member's studio is deleted, and nobody else's is" {
  var state = State {}, tx = saved_state.fake_tx("ann", Moment.epoch())
  for studio in ["ann", "bo"] {
    add_font(edit state, studio, "sans")
    add_template(edit state, studio, "seasonal")
    add_campaign(edit state, studio, "summer")
    for member in ["ann", "cy"] {
      state.seats.put((studio, member), Seat { role: :copywriter })
    }
  }

  state.remove_member(edit tx, "ann")
  expect state.fonts.all().keys() == [("bo", "sans")]
  expect state.templates.all().keys() == [("bo", "seasonal")]
  expect state.campaigns.all().keys() == [("bo", "summer")]
  expect state.seats.all().keys() == [("bo", "cy")]
}
