// Joining the club, logging in and out, and seeing who else is in it.
import error
import json { Json }
import settings
import sha256
import system
import unicode
import server/account
import server/http { Anyone, NoLimit, Request, Response, SignedIn }
import server/members
import server/rate
import server/verbs { Verbs }
import ./state { database }

// If there's a code, only those who know it can join.
pub type Club { code_hash: [u8; 32]? }

pub fn Club.from_settings() -> Club {
  code = settings.secret("CLUB_CODE")

  // `settings` reads an empty variable as one that isn't set, which would let anyone in.
  if code is none and Env.names().has("CLUB_CODE") {
    fail settings.invalid("CLUB_CODE", "is empty. Give it a code, or unset it to let anyone join")
  }

  Club { code_hash: code.map(secret => hash_of(secret.expose())) }
}

fn Club.admits(self, code: Str) -> Bool {
  sha256.constant_time_eq(hash_of(code), @code_hash else return true)
}

// Keyboards differ on whether a mark is joined to its letter, and on the order of two marks.
fn hash_of(code: Str) -> [u8; 32] { sha256.sha256(unicode.nfc(code)) }

pub fn add_routes(edit router: http.Router<Text>) {
  router.write("POST /logout", log_out)
  router.read("GET /members", list_members)

  // These hash a password, so they get a longer time limit.
  router.with(members.slow, group => {
    group.write("POST /join", join)
    group.write("POST /login", log_in)
  })
}

// The library limits sign-ups, but wouldn't see the guesses at the code that are refused here.
type JoinAttempts {}
JoinAttempts is http.Limit { rate = rate.Rate { name: "join", n: 60, per: 1h, burst: 60 } }

data Application is Json { name: Text, password: account.Password, code: Text = "" }

fn join(_: Anyone<JoinAttempts>, request: Request, form: Application) -> Response {
  claim before members.sign_up_and_log_in(_, _, _, _) {
    last Club.admits(_, code) returned true and code == form.code
  }

  if not settings.Given<Club>.get().admits(form.code) { fail error.forbidden(code: "wrong_code") }
  login = members.Login(form.name, form.password)
  members.sign_up_and_log_in(
    request,
    login,
    database,
    (_, member) => member.to_member().to_response(201),
  )
}

// server/members limits the rate of logins itself.
fn log_in(_: Anyone<NoLimit>, request: Request) -> Response {
  members.log_in_by_name(request, database)
}

fn log_out(caller: SignedIn<Text>, request: Request) -> Response {
  members.log_out(request, caller, database)
}

data MemberQuery is http.Query { from: Text = "" }

data MemberList { names: List<Text>, next: Text? }
MemberList is Json { writes_null = true }

fn list_members(_: SignedIn<Text>, query: MemberQuery) -> MemberList {
  page = database.members().list(query.from, 200)
  MemberList { names: page.items.map(member => member.name), next: page.next }
}
