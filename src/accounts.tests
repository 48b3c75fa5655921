// A member signs up, logs in and logs out.
import server/scenarios { anonymous }
import ./scenes { sign_up, with_server }

with scenarios

test "logging out ends just the token that it's sent with" {
  with_server(() => {
    first = sign_up("eve")
    login = anonymous().post("/login", "name=eve&password=eve+password", :form)
    second = scenarios.as_user("eve").with_login(login)
    expect second.get("/rounds").status() == 200

    expect second.post("/logout", "").status() == 204
    expect second.get("/rounds").status() == 401
    expect first.get("/rounds").status() == 200
  })
}
