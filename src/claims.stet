// The routes that volunteers' machines call.
import json { Json }
import server/http { Request, Response }
import server/verbs { Verbs }
import ./access { Volunteer }
import ./state { database }

pub fn add_routes(edit router: http.Router<Text>) { router.write("POST /claims", take_address) }

data ClaimView is Json { id: Text, url: Text, expires_at: Moment }

// With no address to give, it says when to ask again.
data ClaimReply { given: ClaimView?, wait_ms: Int }

ClaimReply is Json {
  writes_null = true
  given as "claim"
}

// Another site may get work at any time, so nobody is told to wait longer than this.
const longest_wait = 5s

fn take_address(by: Volunteer, request: Request) -> Response {
  database.write(request, by.caller, (state, tx) => {
    if state.hand_out(edit tx) is some((url, held)) {
      given = ClaimView { id: held.id, url, expires_at: held.expires_at }
      return http.json_of(201, ClaimReply { given, wait_ms: 0 })
    }

    wait = if state.next_handout_at() is some(at) {
      min(at - tx.now, longest_wait)
    } else {
      longest_wait
    }

    http.json_of(200, ClaimReply { given: none, wait_ms: wait.ms() })
  })
}
