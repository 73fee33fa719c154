// Engineers sign in here.
import json { Json }
import server/account { Password }
import server/http { Anyone, NoLimit, Request, Response, SignedIn }
import server/members
import server/verbs { Verbs }
import ./database { accounts }

pub fn add_routes(edit router: http.Router<Text>) {
  router.write("POST /logout", log_out)

  // These hash a password, so they get a longer time limit.
  router.with(members.slow, group => {
    group.write("POST /login", log_in)
    group.write("POST /password", change_password)
  })
}

// server/members slows a guesser down, so this needs no limit of its own.
fn log_in(_: Anyone<NoLimit>, request: Request) -> Response {
  members.log_in_by_name(request, accounts)
}

fn log_out(engineer: SignedIn<Text>, request: Request) -> Response {
  members.log_out(request, engineer, accounts)
}

data NewPassword is Json { password: Password, new_password: Password }

// This ends all of the engineer's sessions, and the reply has a new token.
fn change_password(engineer: SignedIn<Text>, request: Request, form: NewPassword) -> Response {
  members.new_password(
    request,
    engineer,
    form.password,
    form.new_password,
    accounts,
    (_, member) => { member.to_response() },
  )
}
