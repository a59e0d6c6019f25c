// These tests run the real server on a simulated network, disk and clock.
import json
import tasks
import server/access_test { Customer }
import server/request_search
import server/scenarios { Reply, TestClient, anonymous, as_user, day, kill, start, wait }
import server/two_worlds
import ./campaign { Campaign, Format, Wordings }
import ./column_ad
import ./example { sans, seasonal, summer }
import ./one_slot_ad
import ./plain_fit { Ad }
import ./template { Template }

// This is written as the server writes it, so a reply can be compared with it.
const small_font = `{"units_per_em":1000,"widths":{" ":250,"i":250},"default_width":500}`

fn with_server(scenario: fn()) { scenarios.run(main, scenario) }

// Returns the new member's client, and the path of their studio.
fn sign_up(name: Str) -> (TestClient, Text) {
  joined = anonymous().post("/join", "name={name}&password={name}+password", :form)
  (as_user(name).with_login(joined), "/studios/{joined.text_at("id")}")
}

fn log_in(name: Str) -> TestClient {
  as_user(name)
    .with_login(anonymous().post("/login", "name={name}&password={name}+password", :form))
}

// Saves the files in example/, as README.md does.
fn add_examples(client: TestClient, studio: Str) {
  expect client.put("{studio}/fonts/sans", sans).status() == 201
  expect client.put("{studio}/templates/seasonal", seasonal).status() == 201
  expect client.put("{studio}/campaigns/summer", summer).status() == 201
}

test "a font is saved, replaced, and survives a crash" with scenarios {
  with_server(() => {
    (ann, studio) = sign_up("ann")
    expect ann.get("{studio}/fonts/sans").status() == 404
    expect ann.put("{studio}/fonts/sans", small_font.replace("1000", "2048")).status() == 201
    expect ann.put("{studio}/fonts/sans", small_font).status() == 200

    kill()
    start([])
    expect ann.get("{studio}/fonts/sans").body == small_font
  })
}

test "a font that makes no sense is refused" with scenarios {
  with_server(() => {
    (ann, studio) = sign_up("ann")
    for (good, bad) in [("1000", "0"), ("250", "-1"), (`"i"`, `"fi"`), (`"i"`, `" "`)] {
      expect ann.put("{studio}/fonts/sans", small_font.replace(good, bad)).status() == 400
    }
  })
}

test "a template is saved once its fonts are, and survives a crash" with scenarios {
  with_server(() => {
    (ann, studio) = sign_up("ann")
    expect ann.put("{studio}/templates/seasonal", seasonal).text_at("error") == "no_such_font"
    expect ann.put("{studio}/fonts/sans", small_font).status() == 201
    expect ann.put("{studio}/templates/seasonal", seasonal).status() == 201

    kill()
    start([])
    expect ann.get("{studio}/templates").body == `{"names":["seasonal"]}`
    saved = ann.get("{studio}/templates/seasonal").body
    expect json.decode<Template>(saved) == json.decode<Template>(seasonal)
  })
}

test "a large template can be read, edited and saved again" with scenarios {
  with_server(() => {
    (ann, studio) = sign_up("ann")
    names = List.filled_by(32, at => "{at}".pad_start(64, 'a'))
    slot = `{"type":"picture","name":"NAME","min_width":1,"min_height":1}`
    place = `{"type":"slot","name":"NAME"}`
    slots = names.map(name => slot.replace("NAME", name)).join(",")
    rows = names.chunks(2).map(pair => {
      `{"type":"row","parts":[` + pair.map(name => place.replace("NAME", name)).join(",") + "]}"
    })

    root = `{"type":"column","parts":[` + rows.join(",") + "]}"
    arrangements = List.filled_by(16, at => `{"name":"` + "a{at}" + `","root":` + root + "}")
    sent = `{"slots":[` + slots + `],"arrangements":[` + arrangements.join(",") + "]}"
    path = "{studio}/templates/large"
    expect ann.put(path, sent).status() == 201
    expect ann.put(path, ann.get(path).body.replace(`"a15"`, `"last"`)).status() == 200
  })
}

// Each is a hierarchy that column_ad's slots and a picture can't have, and part of the reason why.
const bad_hierarchies: List<(Text, Text)> = [
  (`[{"slots": ["head"]}, {"slots": ["body"], "percent": 0}]`, "1 to 100"),
  (`[{"slots": ["head"]}, {"slots": ["body"], "percent": 101}]`, "1 to 100"),
  (`[{"slots": ["head"]}, {"slots": ["body"], "percent": 50.5}]`, "whole number"),
  (`[{"slots": ["head"]}, {"slots": ["body"]}]`, "must have a percent"),
  (`[{"slots": ["head"], "percent": 100}]`, "first level can't have a percent"),
  (`[{"slots": ["head", "body"]}, {"slots": ["body"], "percent": 100}]`, "a slot twice"),
  (`[{"slots": ["body", "body"]}]`, "a slot twice"),
  (`[{"slots": ["head"]}, {"slots": [], "percent": 50}]`, "a level must have slots"),
  (`[{"slots": ["head", "logo"]}]`, "isn't a text or small_print slot"),
  (`[{"slots": ["head", "nothing"]}]`, "isn't a text or small_print slot"),
  (`[{"slots": ["head"]}, {"slots": ["body"], "percent": 11}]`, "no sizes between"),
]

fn with_logo(template: Str) -> Text {
  logo = `{"type": "picture", "name": "logo", "min_width": 1, "min_height": 1},`
  template
    .replace(`{"type": "small_print"`, logo + `{"type": "small_print"`)
    .replace(`"drop_order": [`, `"drop_order": ["logo", `)
}

test "a bad hierarchy is refused with the reason, and the saved template stays as it was"
    with scenarios {
  with_server(() => {
    (ann, studio) = sign_up("ann")
    path = "{studio}/templates/column"
    expect ann.put("{studio}/fonts/mono", column_ad.font).status() == 201
    expect ann.put(path, with_logo(column_ad.template())).status() == 201
    saved = ann.get(path).body

    head = `"head", "min_size": 10, "max_size": `
    price = `"price", "min_size": 8, "max_size": `
    var refused: List<(Text, Text)> = [
      (column_ad.template().replace("{head}100", "{head}23"), "no sizes between"),
      (column_ad.template().replace("{price}100", "{price}11"), "no sizes between"),
    ]

    for (levels, why) in bad_hierarchies {
      refused.push((with_logo(column_ad.template(levels)), why))
      refused.push((with_logo(column_ad.with_strip(levels)), why))
    }

    for (template, why) in refused {
      reply = ann.put(path, template)
      expect reply.status() == 400 and reply.text_at("message").contains(why)
      expect ann.get(path).body == saved
    }

    expect ann.put(path, column_ad.template().replace("{head}100", "{head}24")).status() == 200
    expect ann.put(path, column_ad.template().replace("{price}100", "{price}12")).status() == 200
  })
}

test "a font can't be deleted while a template uses it" with scenarios {
  with_server(() => {
    (ann, studio) = sign_up("ann")
    expect ann.put("{studio}/fonts/sans", small_font).status() == 201
    expect ann.put("{studio}/templates/seasonal", seasonal).status() == 201
    expect ann.delete("{studio}/fonts/sans").status() == 409
    expect ann.delete("{studio}/templates/seasonal").status() == 204
    expect ann.delete("{studio}/fonts/sans").status() == 204
    expect ann.delete("{studio}/fonts/sans").status() == 404
    expect ann.get("{studio}/fonts").body == `{"names":[]}`
  })
}

test "when a font is deleted just as a template starts to use it, only one succeeds"
    with scenarios {
  with_server(() => {
    (ann, studio) = sign_up("ann")
    expect ann.put("{studio}/fonts/sans", small_font).status() == 201
    statuses = simulate(
      only: [],
      () => tasks.all(
        () => ann.delete("{studio}/fonts/sans").status(),
        () => ann.put("{studio}/templates/seasonal", seasonal).status(),
      ),
    )

    expect statuses == (204, 422) or statuses == (409, 201)
  })
}

test "a campaign is saved once its template is, and keeps it from being deleted" with scenarios {
  with_server(() => {
    (ann, studio) = sign_up("ann")
    expect ann.put("{studio}/campaigns/summer", summer).text_at("error") == "no_such_template"
    add_examples(ann, studio)

    kill()
    start([])
    expect ann.get("{studio}/campaigns").body == `{"names":["summer"]}`
    saved = ann.get("{studio}/campaigns/summer").body
    expect json.decode<Campaign>(saved) == json.decode<Campaign>(summer)

    expect ann.delete("{studio}/templates/seasonal").status() == 409
    expect ann.delete("{studio}/campaigns/summer").status() == 204
    expect ann.delete("{studio}/templates/seasonal").status() == 204
  })
}

test "a campaign that makes no sense is refused, and the reply says where" with scenarios {
  with_server(() => {
    (ann, studio) = sign_up("ann")
    add_examples(ann, studio)
    for (good, bad, field) in [
      (`"width": 1200`, `"width": 0`, "formats[0].width"),
      (`"width": 1200`, `"width": 1200.5`, "formats[0].width"),
      (`"x": 1700`, `"x": 2201`, "pictures.photo"),
      (`"Wake up by the sea"`, `" "`, "wordings.headline.short"),
    ] {
      refusal = ann.put("{studio}/campaigns/summer", summer.replace(good, bad))
      expect refusal.status() == 400 and refusal.text_at("field") == field
    }

    expect ann.put("{studio}/campaigns/summer", summer.replace("banner", "mobile")).status() == 400
  })
}

fn terms_ad(long: Str, short: Str = "*") -> Ad {
  one_slot_ad.of_terms(Wordings { long, short: Text(short) }, [
    Format { name: "a", width: 100, height: 100 },
  ])
}

fn with_terms(long: Str, short: Str = "*") -> Text { json.encode(terms_ad(long, short).campaign) }

// Saves the font and the template that `with_terms` needs.
fn add_terms_template(client: TestClient, studio: Str) {
  Ad { template, fonts, .. } = terms_ad("Terms")
  expect client.put("{studio}/fonts/even", json.encode(fonts["even"])).status() == 201
  expect client.put("{studio}/templates/one", json.encode_deep(template)).status() == 201
}

test "a wording with nothing to read is refused, and the saved campaign stays as it was"
    with scenarios {
  with_server(() => {
    (ann, studio) = sign_up("ann")
    path = "{studio}/campaigns/sale"
    add_terms_template(ann, studio)
    expect ann.put(path, with_terms("Terms")).status() == 201
    saved = ann.get(path).body
    for unseen in ["\u{200b}", "\u{2060}", "\u{feff}", "\u{fe0f}", "\u{200b} \u{200d}"] {
      for (campaign, field) in [(with_terms(unseen), "long"), (with_terms("a", unseen), "short")] {
        refusal = ann.put(path, campaign)
        expect refusal.status() == 400 and refusal.text_at("field") == "wordings.terms.{field}"
        expect refusal.text_at("message").contains("must have a letter")
        expect ann.get(path).body == saved
      }
    }

    for seen in ["*", "a\u{200b}b"] {
      expect ann.put(path, with_terms(seen)).status() == 200
      expect ann.get("{path}/layouts").text_at("formats.0.layout.boxes.0.text.lines.0.text") == seen
    }
  })
}

test "a campaign is saved right up to the limits on its formats, its size and its name"
    with scenarios {
  with_server(() => {
    (ann, studio) = sign_up("ann")
    path = "{studio}/campaigns/sale"
    sale = with_terms("Sale")
    add_terms_template(ann, studio)

    // It has one format already.
    for (more, status) in [(49, 201), (50, 400)] {
      formats = List.filled_by(more, at => `{"name":"` + "f{at}" + `","width":9,"height":9},`)
      campaign = sale.replace(`"formats":[`, `"formats":[` + formats.join(""))
      expect ann.put(path, campaign).status() == status
    }

    expect ann.put(path, sale.pad_end(65_536)).status() == 200
    expect ann.put(path, sale.pad_end(65_537)).status() == 413

    for (name, status) in [("a".repeat(64), 201), ("a".repeat(65), 404), (Text("Summer"), 404)] {
      expect ann.put("{studio}/campaigns/{name}", sale).status() == status
    }
  })
}

test "a campaign can't have more copy than any template has slots for" with scenarios {
  with_server(() => {
    (ann, studio) = sign_up("ann")
    add_examples(ann, studio)

    // The example has three wordings and two pictures.
    for (more, status) in [(27, 200), (28, 422)] {
      wordings = List.filled_by(more, at => `"w` + "{at}" + `": {"long": "a"},`).join("")
      campaign = summer.replace(`"headline":`, wordings + `"headline":`)
      expect ann.put("{studio}/campaigns/summer", campaign).status() == status
    }
  })
}

test "each format gets a layout or a reason" with scenarios {
  with_server(() => {
    (ann, studio) = sign_up("ann")
    expect ann.get("{studio}/campaigns/summer/layouts").status() == 404
    add_examples(ann, studio)

    report = ann.get("{studio}/campaigns/summer/layouts")
    expect report.int_at("formats.size") == 8 and report.json_at("all_fit") == "false"
    expect report.text_at("formats.0.layout.arrangement") == "poster"
    expect report.json_at("formats.0.layout.dropped") == "[]"
    expect report.json_at("formats.6.layout.dropped") == `["body","photo"]`
    expect report.json_at("formats.6.layout.boxes.1")
      == `{"slot":"logo","box":{"x":396,"y":14,"width":63,"height":21},"crop":{"x":0,"y":0,"width":600,"height":200}}`
    expect report.int_at("formats.6.layout.boxes.2.text.size") == 9
    expect report.text_at("formats.6.layout.boxes.2.text.lines.0.text").ends_with("availability.")
    expect report.text_at("formats.7.name") == "mobile"
    expect report.text_at("formats.7.refusal.reason") == "not_enough_room"

    // The size that the refusal asks for is enough.
    wider = summer.replace("320", "{report.int_at("formats.7.refusal.width_needed")}")
    expect ann.put("{studio}/campaigns/summer", wider).status() == 200
    expect ann.get("{studio}/campaigns/summer/layouts").json_at("all_fit") == "true"
  })
}

test "hierarchies still hold once a template is read and sent back, and after a crash"
    with scenarios {
  with_server(() => {
    (ann, studio) = sign_up("ann")
    path = "{studio}/templates/column"
    campaign = column_ad.campaign.replace(
      `"width": WIDTH, "height": HEIGHT`,
      `"width": 400, "height": 27}, {"name": "b", "width": 400, "height": 1000`,
    )

    expect ann.put("{studio}/fonts/mono", column_ad.font).status() == 201
    expect ann.put(path, column_ad.with_strip("[]")).status() == 201
    expect ann.put("{studio}/campaigns/paris", campaign).status() == 201
    layouts = "{studio}/campaigns/paris/layouts"
    report = ann.get(layouts)
    expect type_sizes(report, 0) == [13, 14] and type_sizes(report, 1) == [40, 20, 20, 16]

    expect ann.put(path, ann.get(path).body).status() == 200
    expect ann.get(layouts).body == report.body

    kill()
    start([])
    expect ann.get(layouts).body == report.body
  })
}

test "a format that only its hierarchy keeps from fitting is told so" with scenarios {
  with_server(() => {
    (ann, studio) = sign_up("ann")
    campaign = column_ad.campaign.replace("WIDTH", "100").replace("HEIGHT", "1000")
    expect ann.put("{studio}/fonts/mono", column_ad.font).status() == 201
    expect ann.put("{studio}/templates/column", column_ad.template()).status() == 201
    expect ann.put("{studio}/campaigns/paris", campaign).status() == 201
    expect ann.get("{studio}/campaigns/paris/layouts").json_at("formats.0.refusal")
      == `{"reason":"hierarchy_does_not_fit","message":"The required slots would fit, but not at type sizes that keep the hierarchy.","width_needed":110}`
  })
}

// The example's campaign, with a zoom for the format of this name.
fn summer_with_zoom(format: Str, zoom: Str) -> Text {
  summer.replace("\"{format}\",", "\"{format}\", \"zoom\": {zoom},")
}

test "a bad zoom is refused with its field, and the saved campaign stays as it was" with scenarios {
  with_server(() => {
    (ann, studio) = sign_up("ann")
    add_examples(ann, studio)
    path = "{studio}/campaigns/summer"
    saved = ann.get(path).body
    expect not saved.contains("zoom")
    for zoom in ["99", "401", "150.5", `"200"`, "null"] {
      refusal = ann.put(path, summer_with_zoom("poster", zoom))
      expect refusal.status() == 400 and refusal.text_at("field") == "formats[0].zoom"
      expect ann.get(path).body == saved
    }

    for zoom in ["100", "400"] {
      expect ann.put(path, summer_with_zoom("poster", zoom)).status() == 200
    }
  })
}

test "a zoom changes one crop, and still does once it's read and sent back, and after a crash"
    with scenarios {
  with_server(() => {
    (ann, studio) = sign_up("ann")
    add_examples(ann, studio)
    (path, layouts) = ("{studio}/campaigns/summer", "{studio}/campaigns/summer/layouts")
    photo = `{"slot":"photo","box":{"x":8,"y":4,"width":154,"height":82},"crop":`
    far = photo + `{"x":0,"y":151,"width":3000,"height":1598}}`
    near = photo + `{"x":1000,"y":417,"width":2000,"height":1066}}`
    before = ann.get(layouts)
    expect before.json_at("formats.2.layout.boxes.2") == far

    expect ann.put(path, summer_with_zoom("leaderboard", "150")).status() == 200
    zoomed = ann.get(layouts)
    expect zoomed.json_at("formats.2.layout.boxes.2") == near
    expect zoomed.body.replace(near, far) == before.body

    expect ann.put(path, ann.get(path).body).status() == 200
    expect ann.get(layouts).body == zoomed.body

    kill()
    start([])
    expect ann.get(layouts).body == zoomed.body

    // This asks for 1500 by 799, but the focal area is 900 high.
    expect ann.put(path, summer_with_zoom("leaderboard", "200")).status() == 200
    expect ann.get(layouts).json_at("formats.2.layout.boxes.2")
      == photo + `{"x":1265,"y":500,"width":1670,"height":900}}`
  })
}

fn type_sizes(report: Reply, format: Int) -> List<Int> {
  boxes = "formats.{format}.layout.boxes"
  List.filled_by(report.int_at("{boxes}.size"), at => report.int_at("{boxes}.{at}.text.size"))
}

test "a long, low logo isn't cut off when it's scaled to cover its box" with scenarios {
  with_server(() => {
    (ann, studio) = sign_up("ann")
    add_examples(ann, studio)
    wordmark = summer.replace(`"width": 600, "height": 200`, `"width": 1000, "height": 100`)
    expect ann.put("{studio}/campaigns/summer", wordmark).status() == 200

    report = ann.get("{studio}/campaigns/summer/layouts")
    logo = "formats.2.layout.boxes.3"
    expect report.text_at("{logo}.slot") == "logo"
    expect (report.int_at("{logo}.box.width"), report.int_at("{logo}.box.height")) == (160, 16)
  })
}

test "a logo fits between margins that leave just its min_width" with scenarios {
  with_server(() => {
    (ann, studio) = sign_up("ann")
    add_examples(ann, studio)
    wide_logo = seasonal.replace(`"min_width": 48`, `"min_width": 140`)
    expect ann.put("{studio}/templates/seasonal", wide_logo).status() == 200

    report = ann.get("{studio}/campaigns/summer/layouts")
    logo = "formats.3.layout.boxes.3"
    expect report.text_at("{logo}.slot") == "logo"
    expect (report.int_at("{logo}.box.width"), report.int_at("{logo}.box.height")) == (140, 46)
    expect report.json_at("{logo}.crop") == `{"x":0,"y":0,"width":600,"height":200}`
  })
}

test "layouts follow a change to the font or the template" with scenarios {
  with_server(() => {
    (ann, studio) = sign_up("ann")
    add_examples(ann, studio)
    layouts = "{studio}/campaigns/summer/layouts"

    expect ann.put("{studio}/fonts/sans", small_font.replace(`,"default_width":500`, "")).status()
      == 200
    expect ann.get(layouts).text_at("formats.0.refusal.letter") == "T"

    expect ann.put("{studio}/templates/seasonal", seasonal.replace("terms", "legal")).status()
      == 200
    expect ann.get(layouts).text_at("formats.0.refusal.reason") == "no_such_slot"
  })
}

// Signs up a new member and gives them a seat. Returns their client, and the seat's path.
fn hire(owner: TestClient, studio: Str, name: Str, role: Str) -> (TestClient, Text) {
  (client, _) = sign_up(name)
  seat = "{studio}/people/{client.get("/studios").text_at("studios.0.id")}"
  expect owner.put(seat, json.object().put("role", role).finish()).status() == 204
  (client, seat)
}

test "a copywriter writes campaigns, and an art director designs too" with scenarios {
  with_server(() => {
    (ann, studio) = sign_up("ann")
    (di, _) = hire(ann, studio, "dinah", "art_director")
    (cy, cy_seat) = hire(ann, studio, "cyril", "copywriter")
    add_examples(di, studio)

    expect cy.put("{studio}/campaigns/summer", summer).status() == 200
    expect cy.get("{studio}/campaigns/summer/layouts").status() == 200
    expect cy.put("{studio}/templates/seasonal", seasonal).status() == 403
    expect cy.put("{studio}/fonts/sans", small_font).status() == 403
    expect "/studios/{cy.get("/studios").text_at("studios.1.id")}" == studio
    expect cy.get("{studio}/people").int_at("people.size") == 3

    promotion = `{"role":"art_director"}`
    expect di.put(cy_seat, promotion).status() == 403 and cy.put(cy_seat, promotion).status() == 403
    expect di.delete(cy_seat).status() == 403
    expect ann.put(cy_seat, `{"role":"owner"}`).status() == 400
    expect ann.put("{studio}/people/{studio.trim_prefix("/studios/")}", promotion).status() == 422
    expect ann.put("{studio}/people/nobody", promotion).status() == 404
    expect ann.put(cy_seat, promotion).status() == 204
    expect cy.put("{studio}/fonts/sans", small_font).status() == 200
  })
}

test "a seat ends when it's given up, taken away, or the studio's owner leaves" with scenarios {
  with_server(() => {
    (ann, studio) = sign_up("ann")
    (cy, seat) = hire(ann, studio, "cyril", "copywriter")
    add_examples(ann, studio)
    removal = match each(0..3) {
      0 => cy.delete(seat)
      1 => ann.delete(seat)
      else => ann.delete("/me")
    }

    expect removal.status() == 204
    wait(1m)
    expect cy.get("{studio}/campaigns/summer").status() == 404
    expect cy.put("{studio}/campaigns/summer", summer).status() == 404
    expect cy.get("/studios").int_at("studios.size") == 1
  })
}

test "when two people edit the campaign that they both read, one is told that it has changed"
    with scenarios {
  with_server(() => {
    (ann, studio) = sign_up("ann")
    (cy, _) = hire(ann, studio, "cyril", "copywriter")
    add_examples(ann, studio)
    path = "{studio}/campaigns/summer"
    seen = ann.get(path).header("etag")

    (hers, his) = simulate(
      only: [],
      () => tasks.all(
        () => ann.with_header("if-match", seen).put(path, summer.replace("30 June", "1 July")),
        () => cy.with_header("if-match", seen).put(path, summer.replace("$59", "$49")),
      ),
    )

    expect [hers.status(), his.status()].sorted() == [200, 412]
    expect ann.get(path).body == if hers.status() == 200 { hers.body } else { his.body }
    expect ann.with_header("if-match", seen).delete(path).status() == 412
    expect ann.with_header("if-none-match", "*").put(path, summer).status() == 412
  })
}

// This runs many times, each with a different crash, power loss, full disk or failed sync.
test "whatever fails, a document that was acknowledged is kept" with scenarios {
  with_server(() => {
    (ann, studio) = sign_up("ann")
    add_examples(ann, studio)
    documents = [("fonts/new", small_font), ("templates/new", seasonal), ("campaigns/new", summer)]
    replies =
      simulate(() => tasks.map(documents, ((path, body)) => ann.put("{studio}/{path}", body)))
    for at, (path, _) in documents {
      if replies[at].end is :status(201) {
        expect ann.get("{studio}/{path}").body == replies[at].body
      }
    }
  })
}

const every_option = `{"slots":[{"type":"text","name":"a","font":"sans","min_size":8,"max_size":9,"line_height":110,"max_lines":2,"align":"right","vertical_align":"top","min_width":2,"min_height":2},{"type":"small_print","name":"b","font":"sans","min_size":8,"max_size":9,"line_height":110,"max_lines":2,"align":"center","vertical_align":"bottom","min_width":2,"min_height":2}],"drop_order":["a"],"hierarchy":[{"slots":["a"]},{"slots":["b"],"percent":90}],"arrangements":[{"name":"c","hierarchy":[{"slots":["b"]},{"slots":["a"],"percent":90}],"min_aspect":1,"max_aspect":2,"min_width":2,"margins":{"top":1,"right":1,"bottom":1,"left":1},"root":{"type":"slot","name":"b","weight":2}}]}`

// The next tests find each route by themselves, and copy the requests that are sent here.
fn set_up_customer(name: Str) -> Customer {
  (owner, studio) = sign_up(name)
  (writer, _) = hire(owner, studio, "{name}_writer", "copywriter")
  (director, seat) = hire(owner, studio, "{name}_director", "art_director")
  spare = log_in(name)
  expect owner.put("{studio}/fonts/sans", small_font).status() == 201
  expect owner.put("{studio}/fonts/{name}", small_font).status() == 201
  expect owner.put("{studio}/templates/seasonal", seasonal.replace("tile", name)).status() == 201
  expect owner.put("{studio}/templates/{name}", every_option).status() == 201
  campaign = summer_with_zoom("poster", "150").replace("sea\"", "{name}\"")
  expect owner.put("{studio}/campaigns/summer", campaign).status() == 201
  Customer {
    people: [owner, writer],
    refused: [
      (writer, "PUT DELETE /studios/:studio/fonts/*"),
      (writer, "PUT DELETE /studios/:studio/templates/*"),
    ],
    leavers: [
      (spare, spare.new_request("POST", "/logout", "")),
      (director, owner.new_request("DELETE", seat, "")),
    ],
  }
}

test "each route keeps studios apart" with scenarios {
  set_time_limit(5m)

  // One person may work in several studios, so an owner may add anyone whose id they have.
  access_test.run(with_server, set_up_customer, [
    :shared_input("PUT /studios/:studio/people/:member", "member"),
  ])
}

test "no sequence of requests breaks a rule" (seed: request_search.Seed) with scenarios {
  set_time_limit(5m)
  request_search.run(with_server, seed, set_up_customer)
}

// These are small, since an outsider's writes are made up from each field in the scene.
const one_slot = `{"slots":[{"type":"text","name":"a","font":"sans","min_size":8,"max_size":9}],"arrangements":[{"name":"a","root":{"type":"slot","name":"a"}}]}`
const one_word = `{"template":"plain","formats":[{"name":"a","width":90,"height":90}],"wordings":{"a":{"long":"Sale"}}}`

const small_documents = [
  ("fonts/sans", small_font),
  ("templates/plain", one_slot),
  ("campaigns/sale", one_word),
]

// Bo has documents of the same names, so he might notice Ann's in what he may save or delete.
test "nobody else can tell that Ann has a font, a template or a campaign" with scenarios {
  set_time_limit(5m)
  secret = each(0..3)
  two_worlds.run(with_server, worlds => {
    (ann, studio) = sign_up("ann")
    (bo, his_studio) = sign_up("bo")
    for (path, body) in small_documents[..secret] {
      expect ann.put("{studio}/{path}", body).status() == 201
    }

    for (path, body) in small_documents {
      expect bo.put("{his_studio}/{path}", body).status() == 201
    }

    (path, body) = small_documents[secret]
    _ = worlds.secretly(
      owner: ann,
      outsiders: [bo, anonymous()],
      () => ann.put("{studio}/{path}", body),
    )

    for (each_path, each_body) in small_documents { _ = bo.put("{studio}/{each_path}", each_body) }
    for _, (each_path, _) in reverse small_documents { _ = bo.delete("{his_studio}/{each_path}") }
    _ = bo.put("{his_studio}/campaigns/sale", one_word)
    _ = bo.put("{his_studio}/templates/plain", one_slot)
  })
}

// Cyril works for Bo either way.
test "nobody else can tell who works for Ann" with scenarios {
  set_time_limit(5m)
  two_worlds.run(with_server, worlds => {
    (ann, studio) = sign_up("ann")
    (bo, his_studio) = sign_up("bo")
    (_, seat) = hire(bo, his_studio, "cyril", "copywriter")
    _ = worlds.secretly(
      owner: ann,
      outsiders: [bo, anonymous()],
      () => ann.put(seat.replace(his_studio, studio), `{"role":"art_director"}`),
    )

    _ = bo.delete(seat.replace(his_studio, studio))
    for (path, body) in small_documents { _ = bo.put("{studio}/{path}", body) }
  })
}

test "someone who has been removed can't tell what happens next" with scenarios {
  set_time_limit(5m)
  two_worlds.run(with_server, worlds => {
    (ann, studio) = sign_up("ann")
    (di, seat) = hire(ann, studio, "dinah", "art_director")
    for (path, body) in small_documents { expect di.put("{studio}/{path}", body).status() == 201 }
    path = "{studio}/campaigns/sale"
    seen = di.get(path).header("etag")
    expect ann.delete(seat).status() == 204
    _ = worlds.secretly(
      owner: ann,
      outsiders: [di],
      () => ann.put(path, one_word.replace("Sale", "Sold")),
    )

    _ = di.with_header("if-none-match", seen).get(path)
    _ = di.with_header("if-match", seen).put(path, one_word)
    _ = di.with_header("if-match", seen).delete(path)
    _ = di.delete("{studio}/fonts/sans")
  })
}

test "an old session needs the password to delete the account" with scenarios {
  with_server(() => {
    (ann, _) = sign_up("ann")
    wait(day)
    expect ann.delete("/me").status() == 403
    expect ann.call("DELETE", "/me", `{"password":"ann password"}`).status() == 204
  })
}
