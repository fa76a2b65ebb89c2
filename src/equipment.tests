import server/scenarios { anonymous }
import ./scenes { log_in, try_register, with_server }

with scenarios

test "equipment is registered with its running load and its surge" {
  with_server(() => {
    reply = try_register(log_in("operator"), "7.5", "22")
    expect reply.status() == 201
    expect reply.json_at("running_kw") == "7.500" and reply.json_at("surge_kw") == "22.000"
    expect try_register(anonymous(), "7.5", "22").status() == 401
  })
}

test "loads that make no sense are refused" {
  with_server(() => {
    owner = log_in("operator")
    for (running, surge) in [("0", "5"), ("-1", "5"), ("5", "4.999"), ("5", "10000.001")] {
      expect try_register(owner, running, surge).status() == 400
    }
  })
}

test "an account has at most 100 pieces of equipment" {
  with_server(() => {
    owner = log_in("operator")
    for _ in 0..100 { expect try_register(owner, "1", "1").status() == 201 }
    expect try_register(owner, "1", "1").text_at("error") == "too_much_equipment"
  })
}
