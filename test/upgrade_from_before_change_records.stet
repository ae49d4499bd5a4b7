// Starts the built server on data from the release before changes were recorded. Its admins are
// root and second, and root was made an owner. It has a stage, and N12 has a batch and a replaced
// table.
import json { Json }
import web
import ./driver

const saved_files = embed "data_before_change_records/"

data Wear is Json { wear: F64, cycles: F64, status: Text, bridge_changes: Int }
data Person is Json { name: Text, role: Text, admin: Bool }
data People is Json { people: List<Person> }

fn expect_root_as(api: web.Client, bridge: Url, role: Str, admin: Bool) {
  seen = api.get_json<People>("{bridge}/people").people
  second = Person { name: "second", role: "engineer", admin: true }
  if seen != [Person { name: "root", role, admin }, second] { panic("the people are {seen}") }

  wear = Wear { wear: 0.0001, cycles: 1.0, status: "complete", bridge_changes: 0 }
  driver.expect_wear(api, "{bridge}/cables/N12", driver.second(2), wear)
}

fn expect_status(api: web.Client, path: Url, request: web.Request, status: u16) {
  reply = api.send(path, request)
  if reply.status() != status { panic("the reply is {reply}, and not {status}") }
}

fn main() {
  driver.restore(saved_files)
  var server = driver.start()
  root = driver.log_in()
  bridge = driver.first_bridge(root)
  expect_root_as(root, bridge, "engineer", admin: true)

  driver.kill(server)
  server = driver.start(retired_admin: "root")
  expect_root_as(root, bridge, "owner", admin: false)
  new_table = web.Request { method: "PUT", body: :json(`{"rows":[{"range_kn":600,"cycles":1}]}`) }
  expect_status(root, "{bridge}/cables/N12/endurance", new_table, 403)

  removal = web.Request { method: "DELETE" }
  expect_status(driver.log_in("second"), "{bridge}/people/root", removal, 204)
  expect_status(root, "{bridge}/wear", web.Request {}, 404)
  driver.stop(server)
}
