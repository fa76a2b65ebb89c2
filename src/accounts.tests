import server/scenarios { anonymous }
import ./scenes { open_account, try_log_in, try_open_account, with_server }

with scenarios

test "only the operator opens accounts, and not for another operator" {
  with_server(() => {
    operator = scenes.log_in("operator")
    (school, council) =
      (open_account(operator, "school"), open_account(operator, "council", "council"))
    expect try_open_account(school, "friend", "customer").status() == 403
    expect try_open_account(council, "friend", "customer").status() == 403
    expect try_open_account(anonymous(), "friend", "customer").status() == 401
    expect try_open_account(operator, "friend", "operator").status() == 400
    expect try_open_account(operator, "school", "customer").status() == 409

    listed = school.get("/accounts")
    expect listed.int_at("accounts.size") == 3
    expect listed.contains(`"name":"council","role":"council"`)
  })
}

test "there are at most 20 accounts" {
  with_server(() => {
    operator = scenes.log_in("operator")
    for i in 1..20 {
      expect try_open_account(operator, "shop{i}", "customer").status() == 201
    }

    expect try_open_account(operator, "shop20", "customer").text_at("error") == "full"
  })
}

test "a password that the operator resets ends the account's sessions" {
  with_server(() => {
    operator = scenes.log_in("operator")
    id = try_open_account(operator, "school", "customer").text_at("id")
    school = scenes.log_in("school")
    reset = `{"password":"a new password"}`
    expect school.put("/accounts/{id}/password", reset).status() == 403
    expect operator.put("/accounts/{id}/password", reset).status() == 204
    expect school.get("/accounts").status() == 401
    expect try_log_in("school", "a new password").status() == 200
  })
}

test "an account changes its own password by giving the old one" {
  with_server(() => {
    school = open_account(scenes.log_in("operator"), "school")
    wrong = `{"old_password":"a wrong guess","password":"a new password"}`
    right = `{"old_password":"school password","password":"a new password"}`
    expect school.put("/password", wrong).status() == 403
    expect school.put("/password", right).status() == 200
    expect try_log_in("school", "school password").status() == 401
    expect try_log_in("school", "a new password").status() == 200
  })
}
