// The route that lays out a campaign. Layouts aren't stored, so they always follow the campaign,
// its template and its fonts as they are now.
import error
import json { Json }
import server/http { Request, SignedIn }
import server/verbs { Verbs }
import ./access { Viewer }
import ./campaign { Campaign, Format }
import ./fit { Outcome }
import ./font { Font }
import ./layout { Layout }
import ./names { Name }
import ./refusal { Explanation }
import ./state { State, database }
import ./template { Template }

pub fn add_routes(edit router: http.Router<Text>) {
  router.read("GET /studios/:studio/campaigns/:name/layouts", show_layouts)
}

data Report is Json { all_fit: Bool, formats: List<Entry> }

// It has a layout or a refusal.
data Entry {
  name: Text,
  width: Int,
  height: Int,
  layout: Layout? = none,
  refusal: Explanation? = none,
}

fn show_layouts(caller: SignedIn<Text>, request: Request, studio: Str, name: Name) -> Report {
  (template, fonts, campaign) =
    database.read(request, state => sources(access.viewer_for(state, caller, studio), state, name))
  request.compute(() => report_on(template, fonts, campaign))
}

// Returns all that a campaign's layouts are made from.
pub fn sources(viewer: Viewer, state: State, name: Str) -> (Template, Map<Text, Font>, Campaign) {
  campaign = error.found(viewer.find(state.campaigns, name))
  template = viewer.find(state.templates, campaign.template)
    else panic("a template that's in use can't be deleted")
  fonts = Map.of_pairs(template.font_names().keys().map(font => {
    (font, viewer.find(state.fonts, font) else panic("a font that's in use can't be deleted"))
  }))

  (template, fonts, campaign)
}

fn report_on(template: Template, fonts: Map<Text, Font>, campaign: Campaign) -> Report {
  var formats = List<Entry>()
  for at, outcome in take fit.lay_out(template, fonts, campaign) {
    Format { name, width, height } = campaign.formats[at]
    formats.push(match take outcome {
      :fitted(layout) => Entry { name, width, height, layout }
      :refused(refusal) => Entry { name, width, height, refusal: refusal.explanation() }
    })
  }

  Report { all_fit: formats.all(entry => entry.layout is not none), formats }
}
