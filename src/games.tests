import server/scenarios { anonymous }
import ./studio { log_in, sign_up, with_server }

test "only the admin adds a game" with scenarios {
  with_server(() => {
    body = `{"title":"Nocny Kurier"}`
    expect anonymous().post("/games", body).status() == 401
    expect sign_up("ola").post("/games", body).status() == 403

    admin = log_in("admin")
    expect admin.post("/games", body).text_at("title") == "Nocny Kurier"
    expect admin.post("/games", `{"title":""}`).status() == 400
  })
}
