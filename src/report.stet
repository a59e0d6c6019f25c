// The route that lays out a campaign. Layouts aren't stored, so they always follow the campaign,
// its template and its fonts as they are now.
import error
import json { Json }
import server/http { Request, SignedIn }
import server/verbs { Verbs }
import ./access { Viewer }
import ./campaign { Campaign, Format }
import ./fit
import ./font { Font }
import ./geometry { Extent }
import ./layout { Layout }
import ./names { Name }
import ./promises
import ./refusal { Explanation }
import ./state { State, database }
import ./template { Template }

pub fn add_routes(edit router: http.Router<Text>) {
  router.read("GET /studios/:studio/campaigns/:name/layouts", show_layouts)
}

data Report is Json { all_fit: Bool, formats: List<Entry> }

// It has a layout or a refusal.
data Entry {
  name: Text,
  width: Int,
  height: Int,
  layout: Layout? = none,
  refusal: Explanation? = none,
}

fn show_layouts(caller: SignedIn<Text>, request: Request, studio: Str, name: Name) -> Report {
  (template, fonts, campaign) =
    database.read(request, state => sources(access.viewer_for(state, caller, studio), state, name))
  request.compute(() => report_on(template, fonts, campaign))
}

// Returns all that a campaign's layouts are made from.
pub fn sources(viewer: Viewer, state: State, name: Str) -> (Template, Map<Text, Font>, Campaign) {
  campaign = error.found(viewer.find(state.campaigns, name))
  template = viewer.find(state.templates, campaign.template)
    else panic("a template that's in use can't be deleted")
  fonts = Map.of_pairs(template.font_names().keys().map(font => {
    (font, viewer.find(state.fonts, font) else panic("a font that's in use can't be deleted"))
  }))

  (template, fonts, campaign)
}

// The entry has the format's name and size, and a layout or a reason, but not both.
spec fn answers_for(format: Format, entry: Entry) -> Bool {
  entry.name == format.name
    and entry.width == format.width
    and entry.height == format.height
    and (entry.layout is none) != (entry.refusal is none)
}

spec fn keeps_promises(
  template: Template,
  fonts: Map<Text, Font>,
  campaign: Campaign,
  entry: Entry,
) -> Bool {
  size = Extent { width: entry.width, height: entry.height }
  entry.layout is not some(layout)
    or promises.keeps_promises(template, fonts, campaign, size, layout)
}

fn report_on(template: Template, fonts: Map<Text, Font>, campaign: Campaign) -> Report {
  claim result.formats.size == campaign.formats.size
  claim every at, entry in result.formats {
    answers_for(campaign.formats[at], entry) and keeps_promises(template, fonts, campaign, entry)
  }

  claim result.all_fit == every entry in result.formats { entry.refusal is none }

  var formats = List<Entry>()
  for at, outcome in take fit.lay_out(template, fonts, campaign) {
    invariant formats.size == at

    Format { name, width, height, .. } = campaign.formats[at]
    formats.push(match take outcome {
      :fitted(layout) => Entry { name, width, height, layout }
      :refused(refusal) => Entry { name, width, height, refusal: refusal.explanation() }
    })
  }

  Report { all_fit: formats.all(entry => entry.layout is not none), formats }
}
