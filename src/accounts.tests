import tasks
import server/scenarios { anonymous, TestClient }
import ./island { Island }
import ./scenes { column, open_account, try_log_in, try_open_account, with_server }

with scenarios

test "only the operator opens accounts, and not for another operator" {
  with_server(() => {
    operator = scenes.log_in("operator")
    (school, council) =
      (open_account(operator, "school"), open_account(operator, "council", "council"))
    expect try_open_account(school, "friend", "customer").status() == 403
    expect try_open_account(council, "friend", "customer").status() == 403
    expect try_open_account(anonymous(), "friend", "customer").status() == 401
    expect try_open_account(operator, "friend", "operator").status() == 400
    expect try_open_account(operator, "school", "customer").status() == 409

    listed = school.get("/accounts")
    expect listed.int_at("accounts.size") == 3
    expect listed.contains(`"name":"council","role":"council"`)
  })
}

test "there are at most 20 accounts" {
  with_server(() => {
    operator = scenes.log_in("operator")
    for i in 1..20 {
      expect try_open_account(operator, "shop{i}", "customer").status() == 201
    }

    refused = try_open_account(operator, "shop20", "customer")
    expect refused.status() == 507 and refused.text_at("error") == "full"

    // That doesn't stop the operator from being replaced.
    restart_server_naming("second")
    expect try_reset(scenes.log_in("second"), "operator") == 204
  })
}

test "logging out ends just that session" {
  with_server(() => {
    _ = Island(5_000)
    (first, second) = (scenes.log_in("workshop"), scenes.log_in("workshop"))
    expect first.post("/logout", "").status() == 204
    expect first.get("/fuel").status() == 401 and second.get("/fuel").status() == 200
  })
}

test "a password that the operator resets ends the account's sessions" {
  with_server(() => {
    operator = scenes.log_in("operator")
    id = try_open_account(operator, "school", "customer").text_at("id")
    school = scenes.log_in("school")
    reset = `{"password":"a new password"}`
    expect school.put("/accounts/{id}/password", reset).status() == 403
    expect operator.put("/accounts/{id}/password", reset).status() == 204
    expect school.get("/accounts").status() == 401
    expect try_log_in("school", "a new password").status() == 200
  })
}

test "an account changes its own password by giving the old one" {
  with_server(() => {
    school = open_account(scenes.log_in("operator"), "school")
    wrong = `{"old_password":"a wrong guess","password":"a new password"}`
    right = `{"old_password":"school password","password":"a new password"}`
    expect school.put("/password", wrong).status() == 403
    expect school.put("/password", right).status() == 200
    expect try_log_in("school", "school password").status() == 401
    expect try_log_in("school", "a new password").status() == 200
  })
}

// An empty name is the same as none.
fn restart_server_naming(name: Str) {
  scenarios.start(["OPERATOR_NAME={name}", "OPERATOR_PASSWORD={name.lower_ascii()} password"])
}

// Returns the status.
fn try_reset(caller: TestClient, name: Str) -> Int {
  listed = caller.get("/accounts")
  index = column(listed, "accounts", "name").find(name) else panic("there's no such account")
  id = listed.text_at("accounts.{index}.id")
  caller.put("/accounts/{id}/password", `{"password":"a new password"}`).status()
}

test "the operator who was named at the last start shuts out one who has left" {
  with_server(() => {
    first = scenes.set_up_station()
    scenes.set_up_fuel(first, 5_000)
    ice = open_account(first, "ice")
    restart_server_naming("second")
    second = scenes.log_in("second")
    expect try_reset(first, "second") == 403
    expect try_reset(second, "operator") == 204
    expect first.patch("/fuel", `{"litres":10}`).status() == 401
    expect try_log_in("operator", "operator password").status() == 401

    back = scenarios.as_user("back").with_login(try_log_in("operator", "a new password"))
    restart_server_naming("")
    expect try_reset(back, "second") == 403 and try_reset(second, "operator") == 403
    restart_server_naming("ice")
    expect try_reset(ice, "second") == 403 and try_reset(ice, "operator") == 403

    // Naming the first again doesn't bring back the password that it had.
    restart_server_naming("operator")
    expect try_log_in("operator", "operator password").status() == 401
  })
}

test "whoever was named, just the right accounts can reset each password" {
  with_server(() => {
    operators = ["operator", "second", "third"]
    for name in ["council", "ice"] {
      _ = open_account(
        scenes.log_in("operator"),
        name,
        if name == "ice" { "customer" } else { name },
      )
    }

    for name in operators[1..] { restart_server_naming(name) }
    named = each("operator", "second", "SECOND", "council", "ice", "")
    restart_server_naming(named)

    everyone = operators[..] + ["council", "ice"]
    (caller, target) = (everyone[each(0..5)], everyone[each(0..5)])
    is_allowed = operators.has(caller)
      and (not operators.has(target) or (caller == named.lower_ascii() and caller != target))

    session = scenes.log_in(target)
    expect try_reset(scenes.log_in(caller), target) == if is_allowed { 204 } else { 403 }
    expect session.get("/accounts").status() == if is_allowed { 401 } else { 200 }
    expect try_log_in(target, "{target} password").status() == if is_allowed { 401 } else { 200 }
    expect try_log_in(target, "a new password").status() == if is_allowed { 200 } else { 401 }
  })
}

test "an operator who races their reset with a login or a new password is still shut out" {
  with_server(() => {
    first = scenes.log_in("operator")
    restart_server_naming("second")
    second = scenes.log_in("second")
    change = `{"old_password":"operator password","password":"a secret password"}`
    (reset, _, login) = simulate(only: [], () => {
      tasks.all(
        () => try_reset(second, "operator"),
        () => first.put("/password", change),
        () => try_log_in("operator", "operator password"),
      )
    })

    expect reset == 204 and first.get("/accounts").status() == 401
    expect try_log_in("operator", "a secret password").status() == 401
    if login.status() == 200 {
      expect scenarios.as_user("again").with_login(login).get("/accounts").status() == 401
    }
  })
}
