// The routes for setting up a site.
import error
import json { Json }
import server/http { Created, Reply, Request, Response }
import server/verbs { Verbs }
import ./access { Coordinator }
import ./host
import ./scope
import ./state { Settings, database }

pub fn add_routes(edit router: http.Router<Text>) { router.write("POST /sites", create) }

data NewSite is Json { domain: Text, settings: Settings = Settings {}, scope: scope.Rules = [] }

fn create(by: Coordinator, request: Request, new: NewSite) -> Response {
  domain = error.check_field("domain", host.normalize(new.domain), "must be a domain name")
  database.write(request, by, (state, tx) => {
    if not state.add_site(domain, new.settings, new.scope, tx.now) {
      fail error.conflict("that domain already belongs to a site", code: "already_covered")
    }

    Created(NewSite { ..new, domain }).respond()
  })
}
