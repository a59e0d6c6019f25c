// The routes that save and read a studio's documents, each under a name that its author chooses.
import codec
import error
import json { Json }
import sha256
import server/http { Request, Response, SignedIn }
import server/verbs { Verbs }
import ./access { Viewer }
import ./campaign { Campaign }
import ./font { Font }
import ./names { Name }
import ./state { Document, Shelf, database }
import ./template { Template, max_slots }
import ./text { has_something_to_read }

pub fn add_routes(edit router: http.Router<Text>) {
  router.read("GET /studios/:studio/fonts", list_fonts)
  router.read("GET /studios/:studio/fonts/:name", show_font)

  // allow(mass-assignment): the whole document is its author's to set.
  router.write("PUT /studios/:studio/fonts/:name", save_font)
  router.write("DELETE /studios/:studio/fonts/:name", delete_font)

  router.read("GET /studios/:studio/templates", list_templates)
  router.read("GET /studios/:studio/templates/:name", show_template)

  // A template is read with its defaults written out. The longest is then 314 KB, and has to be
  // accepted when it's sent back.
  router.with(http.Options { max_body: 320 << 10 }, group => {
    // allow(mass-assignment): the whole document is its author's to set.
    group.write("PUT /studios/:studio/templates/:name", save_template)
  })

  router.write("DELETE /studios/:studio/templates/:name", delete_template)

  router.read("GET /studios/:studio/campaigns", list_campaigns)
  router.read("GET /studios/:studio/campaigns/:name", show_campaign)

  // allow(mass-assignment): the whole document is its author's to set.
  router.write("PUT /studios/:studio/campaigns/:name", save_campaign)
  router.write("DELETE /studios/:studio/campaigns/:name", delete_campaign)
}

// ## Fonts

fn list_fonts(caller: SignedIn<Text>, request: Request, studio: Str) -> Listing {
  database.read(request, state => list(access.viewer_for(state, caller, studio), state.fonts))
}

fn show_font(caller: SignedIn<Text>, request: Request, studio: Str, name: Name) -> Response {
  database.read(request, state => show(access.viewer_for(state, caller, studio), state.fonts, name))
}

fn save_font(
  caller: SignedIn<Text>,
  request: Request,
  studio: Str,
  name: Name,
  font: Font,
) -> Response {
  database.write(request, caller, (state, tx) => {
    viewer = access.writer_for(state, tx, studio, :edit_design)
    save(request, viewer, edit state.fonts, name, font)
  })
}

fn delete_font(caller: SignedIn<Text>, request: Request, studio: Str, name: Name) -> Response {
  database.write(request, caller, (state, tx) => {
    viewer = access.writer_for(state, tx, studio, :edit_design)
    delete(request, viewer, edit state.fonts, name)
  })
}

// ## Templates

fn list_templates(caller: SignedIn<Text>, request: Request, studio: Str) -> Listing {
  database.read(request, state => list(access.viewer_for(state, caller, studio), state.templates))
}

fn show_template(caller: SignedIn<Text>, request: Request, studio: Str, name: Name) -> Response {
  database.read(
    request,
    state => show(access.viewer_for(state, caller, studio), state.templates, name),
  )
}

fn save_template(
  caller: SignedIn<Text>,
  request: Request,
  studio: Str,
  name: Name,
  template: Template,
) -> Response {
  database.write(request, caller, (state, tx) => {
    viewer = access.writer_for(state, tx, studio, :edit_design)
    if not template.font_names().all(font => state.fonts.has(viewer.key(font))) {
      fail error.new(422, "A slot names a font that the studio doesn't have.", code: "no_such_font")
    }

    save(request, viewer, edit state.templates, name, template)
  })
}

fn delete_template(caller: SignedIn<Text>, request: Request, studio: Str, name: Name) -> Response {
  database.write(request, caller, (state, tx) => {
    viewer = access.writer_for(state, tx, studio, :edit_design)
    delete(request, viewer, edit state.templates, name)
  })
}

// ## Campaigns

fn list_campaigns(caller: SignedIn<Text>, request: Request, studio: Str) -> Listing {
  database.read(request, state => list(access.viewer_for(state, caller, studio), state.campaigns))
}

fn show_campaign(caller: SignedIn<Text>, request: Request, studio: Str, name: Name) -> Response {
  database.read(
    request,
    state => show(access.viewer_for(state, caller, studio), state.campaigns, name),
  )
}

fn save_campaign(
  caller: SignedIn<Text>,
  request: Request,
  studio: Str,
  name: Name,
  campaign: Campaign,
) -> Response {
  for slot, wordings in campaign.wordings {
    check_readable("wordings.{slot}.long", wordings.long)
    if wordings.short is some(short) { check_readable("wordings.{slot}.short", short) }
  }

  database.write(request, caller, (state, tx) => {
    viewer = access.writer_for(state, tx, studio, :edit_copy)
    if not state.templates.has(viewer.key(campaign.template)) {
      fail error.new(422, "The studio has no template of that name.", code: "no_such_template")
    }

    // This isn't in Campaign's type, since campaigns that are already saved may have more.
    if campaign.wordings.size + campaign.pictures.size > max_slots {
      fail error.new(422, "No template has slots for so much copy.", code: "too_much_copy")
    }

    save(request, viewer, edit state.campaigns, name, campaign)
  })
}

fn check_readable(field: Str, wording: Str) {
  if has_something_to_read(wording) { return }
  fail error.with_field(
    error.bad_request("must have a letter, a digit, a punctuation mark or a symbol"),
    field,
  )
}

fn delete_campaign(caller: SignedIn<Text>, request: Request, studio: Str, name: Name) -> Response {
  database.write(request, caller, (state, tx) => {
    viewer = access.writer_for(state, tx, studio, :edit_copy)
    delete(request, viewer, edit state.campaigns, name)
  })
}

// ## What every kind of document has in common

// A studio's quotas keep this short enough for one page.
data Listing is Json { names: List<Text> }

fn list<T: Document>(viewer: Viewer, shelf: Shelf<T>) -> Listing {
  Listing { names: shelf.all().under(viewer.studio()).keys().map(((_, name)) => name) }
}

pub fn show<T: Document + Json>(viewer: Viewer, shelf: Shelf<T>, name: Str) -> Response {
  reply(200, error.found(viewer.find(shelf, name)))
}

fn save<T: Document + Json>(
  request: Request,
  viewer: Viewer,
  edit shelf: Shelf<T>,
  name: Str,
  document: T,
) -> Response {
  current = viewer.find(shelf, name)
  check_unchanged(request, current)
  viewer.save(edit shelf, name, document)
  reply(if current is none { 201 } else { 200 }, document)
}

// `State.rules` refuses this if another document uses the one that's deleted.
fn delete<T: Document + Json>(
  request: Request,
  viewer: Viewer,
  edit shelf: Shelf<T>,
  name: Str,
) -> Response {
  check_unchanged(request, some(error.found(viewer.find(shelf, name))))
  shelf.remove(viewer.key(name))
  http.empty(204)
}

// Honors If-Match and If-None-Match, so that one person needn't overwrite another's edit unseen.
fn check_unchanged<T: Json>(request: Request, current: T?) {
  version = current.map(document => version_of(encode(document)))
  if request.check_preconditions(version) is :precondition_failed {
    fail error.new(412, "Someone has changed this since you read it.", code: "changed")
  }
}

fn reply<T: Json>(status: u16, document: T) -> Response {
  body = encode(document)
  etag = version_of(body).etag()
  http.json(status, body).header("etag", etag)
}

fn version_of(body: Str) -> http.Version { http.Version { tag: codec.hex(sha256.sha256(body)) } }

fn encode<T: Json>(document: T) -> Text {
  json.encode_deep(document) catch _ { panic("a template's depth is limited") }
}
