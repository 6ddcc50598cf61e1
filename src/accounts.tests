import tasks
import server/scenarios { as_user, checkpoint, kill, Reply, start, wait }
import ./department {
  add_specimens, admin, curator_with_scales, enroll, is_refused, joined, logged_in, measured,
  record, try_new_password, try_to_join, try_to_log_in, try_to_move, try_to_set_role,
  try_to_withdraw, with_server,
}

with scenarios

test "a new member is a student until an admin gives them a role" {
  with_server(() => {
    ann = joined("ann")
    expect ann.get("/me").body == `{"name":"ann","role":"student"}`
    expect ann.post("/specimens", `{"number":"A"}`).status() == 403

    expect admin().put("/members/ann/role", `{"role":"researcher"}`).status() == 200
    expect ann.get("/me").text_at("role") == "researcher"
    expect ann.post("/specimens", `{"number":"A"}`).status() == 201

    expect admin().put("/members/ann/role", `{"role":"student"}`).status() == 200
    expect ann.post("/specimens", `{"number":"B"}`).status() == 403
  })
}

test "only an admin gives out roles, and only to a member" {
  with_server(() => {
    cy = enroll("cy", :curator)
    expect cy.put("/members/cy/role", `{"role":"admin"}`).status() == 403
    expect admin().put("/members/nobody/role", `{"role":"curator"}`).status() == 404
    expect admin().put("/members/cy/role", `{"role":"dean"}`).status() == 400
  })
}

test "anyone who can join can be given a role, whatever their name" {
  with_server(() => {
    for name in ["ann@uni.edu", "bo@lab", "@cy", "Di Lee", "zoë", "o'neil", "a;b", "a%2Fb"] {
      member = as_user(name).with_login(try_to_join(name, "a long password"))
      promotion = admin().put("/members/{name.percent_encode()}/role", `{"role":"researcher"}`)
      expect promotion.status() == 200
      expect member.get("/me").text_at("role") == "researcher"
    }
  })
}

test "a new password ends the old one and every earlier token" {
  with_server(() => {
    _ = enroll("ann", :researcher)
    earlier = [logged_in("ann"), logged_in("ann")]
    add_specimens(earlier[0], ["A"])
    id = record(earlier[0], "A", measured(1, 2))

    expect try_new_password(earlier[0], "a wrong guess", "another long password").status() == 403
    expect try_new_password(earlier[0], "ann password", "x").status() == 400
    for token in earlier { expect token.get("/me").status() == 200 }

    change = try_new_password(earlier[0], "ann password", "another long password")
    expect change.status() == 200 and change.text_at("token") != ""
    for token in earlier { expect token.get("/me").status() == 401 }
    expect try_to_log_in("ann", "ann password").status() == 401
    expect try_to_withdraw(as_user("ann").with_login(change), "A", id).status() == 201

    kill()
    start([])
    for token in earlier { expect token.get("/me").status() == 401 }
    expect try_to_log_in("ann", "ann password").status() == 401
    expect try_to_log_in("ann", "another long password").status() == 200
  })
}

test "an admin may demote another, and only a new name in the settings adds one" {
  with_server(() => {
    (head, bob) = (admin(), enroll("bob", :admin))
    expect try_to_set_role(bob, "bob", :student).status() == 403
    expect try_to_set_role(bob, "head", :student).status() == 200
    expect try_to_set_role(head, "bob", :student).status() == 403

    kill()
    start([])
    expect logged_in("head").get("/me").text_at("role") == "student"

    kill()
    start(["ADMIN_NAME=second"])
    second = as_user("second").with_login(try_to_log_in("second", "head password"))
    expect second.get("/me").text_at("role") == "admin"
    expect try_to_set_role(second, "bob", :student).status() == 200
  })
}

test "a scale stays its curator's through a new password and changes of role" {
  with_server(() => {
    change = try_new_password(curator_with_scales(), "cy password", "another long password")
    expect change.status() == 200
    cy = as_user("cy").with_login(change)
    for role in [Role.admin, :student, :curator] {
      expect try_to_set_role(admin(), "cy", role).status() == 200
    }

    expect try_to_move(cy, "ICS", "K/Pg", 66.1).text_at("curator") == "cy"
  })
}

test "when admins demote each other at the same moment, one is left" {
  with_server(() => {
    (names, admins) = (["head", "bob"], [admin(), enroll("bob", :admin)])
    statuses = simulate(only: [], () => tasks.map_index(2, i => {
      try_to_set_role(admins[i], names[1 - i], :student).status()
    }))

    expect statuses.sorted() == [200, 403]
    for i in 0..2 {
      expect (admins[i].get("/me").text_at("role") == "admin") == (statuses[i] == 200)
    }
  })
}

test "a thief who races a change of password keeps nothing, unless theirs is the one that's made" {
  with_server(() => {
    (ann, thief) = (enroll("ann", :researcher), logged_in("ann"))
    wanted = ["ann's new password", "the thief's password"]
    replies = simulate(only: [], () => tasks.map_index(3, i => match i {
      0 => try_new_password(ann, "ann password", wanted[0])
      1 => try_new_password(thief, "ann password", wanted[1])
      else => try_to_log_in("ann", "ann password")
    }))

    expect replies[..2].count(it => it.status() == 200) == 1
    for i in 0..2 {
      expect (try_to_log_in("ann", wanted[i]).status() == 200) == (replies[i].status() == 200)
    }

    for token in [ann, thief] { expect token.get("/me").status() == 401 }
    if replies[2].status() == 200 {
      expect as_user("ann").with_login(replies[2]).get("/me").status() == 401
    }
  })
}

test "a new password is refused just when joining would refuse it" {
  name = each("annabelle lee", "Élodie Strauß", "zebedee9@uni.edu")
  password = each(
    "",
    "seven 7",
    "eight 88",
    "éééééè7",
    "password",
    "12345678",
    " ".repeat(8),
    "with a \u{0} in it",
    "annabelle lee",
    "Annabelle Lee",
    " annabelle lee ",
    "annabelle  lee",
    "E\u{301}LODIE STRAUSS",
    "elodie strauss",
    "Zebedee9@uni.edu",
    "zebedee9",
    "xy ".repeat(1_365) + "z",
    "xy ".repeat(1_365) + "zz",
    "éè".repeat(1_500),
  )
  with_server(() => {
    joining = try_to_join(name, password)
    (member, current) = if joining.status() == 400 {
      (try_to_join(name, "a long password"), "a long password")
    } else {
      (joining, password)
    }

    change = try_new_password(as_user(name).with_login(member), current, password)
    expect change.status() == if joining.status() == 400 { 400 } else { 200 }
  })
}

// Returns when each of 40 wrong guesses was answered, in milliseconds from the start.
fn time_guesses(status: Int, guess: fn(Int) -> Reply) -> List<Int> {
  began = checkpoint().at
  List.filled_by(40, i => {
    // A guess that comes too soon either waits, or is turned away without being checked.
    var reply = guess(i)
    while reply.status() == 429 {
      wait(1s)
      reply = guess(i)
    }

    expect reply.status() == status
    checkpoint().at - began
  })
}

test "a stolen token is no faster a way to guess a password than logging in" {
  with_server(() => {
    tokens = [enroll("ann", :student), logged_in("ann")]
    _ = enroll("bob", :student)
    at_login = time_guesses(401, i => try_to_log_in("bob", "guess {i}"))
    here = time_guesses(403, i => try_new_password(tokens[i % 2], "guess {i}", "a long password"))
    expect at_login[39] > 60_000
    for i in 0..40 { expect here[i] >= at_login[i] }
  })
}

test "logging out ends just that token" {
  with_server(() => {
    (first, second) = (joined("Ann"), logged_in("Ann"))
    expect first.post("/logout", "").status() == 204
    for _ in 0..2 {
      expect first.get("/me").status() == 401 and second.get("/me").status() == 200
      kill()
      start([])
    }
  })
}

test "a token ends 30 days after it was given, however much it's used" {
  with_server(() => {
    (busy, idle) = (joined("ann"), logged_in("ann"))
    wait(30 * 24h - 1m)
    expect busy.get("/me").status() == 200
    wait(2m)
    expect busy.get("/me").status() == 401 and idle.get("/me").status() == 401
  })
}

test "a member's name is taken in upper case too" {
  with_server(() => {
    _ = joined("Ann")
    refusal = try_to_join("ANN", "a long password")
    expect is_refused(refusal, "taken")
  })
}
