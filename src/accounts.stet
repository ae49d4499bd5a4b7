// Signing up, logging in and out, and changing a password.
import error
import json
import unicode
import server/account
import server/http { Anyone, NoLimit, Request, Response, SignedIn }
import server/members
import server/verbs { Verbs }
import ./state { database }

pub fn add_routes(edit router: http.Router<Text>) {
  router.write("POST /logout", log_out)

  // These hash a password, so they get a longer time limit.
  router.with(members.slow, group => {
    group.write("POST /join", join)
    group.write("POST /login", log_in)
    group.write("POST /password", change_password)
  })
}

// server/members limits the rate of these two itself.
fn join(_: Anyone<NoLimit>, request: Request) -> Response {
  members.sign_up_and_log_in(request, members.login_in(request, "name"), database, (_, member) => {
    // Anyone can type any address, so an engineer can't look one up until it's confirmed. This
    // server sends no mail, and so never confirms one.
    if member.unconfirmed {
      fail error.bad_request("choose a name with no @ in it", code: "bad_name")
    }

    member.to_member().to_response()
  })
}

fn log_in(_: Anyone<NoLimit>, request: Request) -> Response {
  members.log_in_by_name(request, database)
}

fn log_out(caller: SignedIn<Text>, request: Request) -> Response {
  members.log_out(request, caller, database)
}

// The library ends the caller's sessions, and adds a new token to the reply. A gauge's key belongs
// to its cable, so it stays.
fn change_password(
  caller: SignedIn<Text>,
  request: Request,
  body: http.Body,
  form: http.Later<PasswordForm>,
) -> Response {
  current = account.password_in(request)
  new = account.password_in(request, "new_password")
  (current_text, new_text) = passwords_as_text(body, form)

  // A password is hashed in NFC, so its accents may be written either way.
  if unicode.nfc(current_text) == unicode.nfc(new_text) {
    fail error.bad_request("the new password has to differ from the old one", code: "bad_password")
  }

  members.new_password(request, caller, current, new, database, (_, member) => member.to_response())
}

data PasswordForm is http.Form { password: Text, new_password: Text }

// An `account.Password` can't be compared, so this reads both again, from the JSON or the form.
fn passwords_as_text(body: http.Body, form: http.Later<PasswordForm>) -> (Text, Text) {
  sent = json.parse(body.bytes) catch _ {
    fields = form.read()
    return (fields.password, fields.new_password)
  }

  (sent.at("password").text(), sent.at("new_password").text())
}
