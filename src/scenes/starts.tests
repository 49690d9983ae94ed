// The designer's account, and what a start with her name and password does to it.
import server/scenarios {
  anonymous, as_user, checkpoint, count_writes_containing, kill, set_disk_fault, start,
}
import /src/helpers {
  designer_settings, draft, draft_bay, log_in, new_tester, rows, sign_up, try_password,
}
import /src/main { with_earlier_release, with_no_designer, with_server }
import /src/starts_model

with scenarios

test "a start with a new password for the designer ends her old one, and her sessions" {
  with_server(() => {
    dee = log_in("dee")
    draft_bay(dee)
    levels = dee.get("/levels").body
    start(["DESIGNER_PASSWORD=dee password"])
    expect dee.get("/levels/drift/design").status() == 200

    start(["DESIGNER_PASSWORD=her new password"])
    expect dee.put("/levels/shove", draft("@$.-", "r")).status() == 401
    expect try_password("dee", "dee password").status() == 401
    recovered = as_user("dee").with_login(try_password("dee", "her new password"))
    expect recovered.get("/levels").body == levels

    since = checkpoint()
    start(["DESIGNER_PASSWORD=x"])
    expect since.exit_codes() == [0, 2] and since.was_logged("DESIGNER_PASSWORD")

    start(["DESIGNER_PASSWORD="])
    expect try_password("dee", "her new password").status() == 200
    expect recovered.get("/levels/drift/design").status() == 200
    expect count_writes_containing("her new password") == 0
  })
}

test "if a new password can't be saved, the server doesn't go on serving with the old one" {
  with_server(() => {
    dee = log_in("dee")
    kill()
    set_disk_fault(each(:full, :error))
    since = checkpoint()
    start(["DESIGNER_PASSWORD=her new password"])
    expect since.exit_codes() == [1]
    expect dee.get("/me/records").end is :refused

    set_disk_fault(:ok)
    start([])
    expect dee.get("/me/records").status() == 401
    expect try_password("dee", "her new password").status() == 200
  })
}

test "a password that was stolen before the upgrade is replaced too" {
  with_earlier_release(keeps_hash: false, () => {
    dee = log_in("dee")
    start(["UPGRADED=1", "DESIGNER_PASSWORD="])
    expect dee.get("/me/records").status() == 200

    start(["DESIGNER_PASSWORD=her new password"])
    expect dee.get("/me/records").status() == 401
    expect try_password("dee", "dee password").status() == 401
    expect try_password("dee", "her new password").status() == 200
  })
}

test "a start that names a player or a tester as the designer leaves their account alone" {
  with_server(() => {
    ann = if each(true, false) { sign_up("ann") } else { new_tester(log_in("dee"), "ann") }
    role = try_password("ann", "ann password").int_at("role")
    expect_name_refused("ann", "not her password")
    start(["DESIGNER_PASSWORD="])
    expect ann.get("/me/records").status() == 200
    expect try_password("ann", "ann password").int_at("role") == role
    expect try_password("ann", "not her password").status() == 401
    expect ann.put("/levels/shove", draft("@$.", "r")).status() == 403
  })
}

// Expects a start with these settings to stop, and to blame the name.
fn expect_name_refused(name: Str, password: Str) {
  since = checkpoint()
  start(["DESIGNER_NAME={name}", "DESIGNER_PASSWORD={password}"])
  expect since.exit_codes().last() == 2 and since.was_logged("DESIGNER_NAME")
}

test "a start with a password stops, and changes no account, unless it names the designer" {
  with_server(() => {
    (dee, ann) = (log_in("dee"), sign_up("ann"))
    for name in ["", "dee2", "ann"] { expect_name_refused(name, "her new password") }

    start(["DESIGNER_NAME=", "DESIGNER_PASSWORD="])
    expect dee.get("/testers").status() == 200 and ann.get("/me/records").status() == 200
    for name in ["dee", "ann"] { expect try_password(name, "{name} password").status() == 200 }
    for name in ["dee", "dee2", "ann"] {
      expect try_password(name, "her new password").status() == 401
    }

    start(["DESIGNER_NAME=Dee", "DESIGNER_PASSWORD=her new password"])
    expect dee.get("/testers").status() == 401
    expect try_password("dee", "dee password").status() == 401
    expect try_password("dee", "her new password").status() == 200
    expect ann.get("/me/records").status() == 200
  })
}

test "without a designer, a password needs a name, and a member's name makes nobody one" {
  with_no_designer(() => {
    ann = sign_up("ann")
    expect_name_refused("", "dee password")
    start(["DESIGNER_NAME=ann"])
    expect ann.get("/testers").status() == 403
    expect try_password("ann", "dee password").status() == 401

    start(["DESIGNER_NAME=dee"])
    expect log_in("dee").get("/testers").status() == 200
  })
}

test "of an earlier release's designers, a start with a password leaves just the one that it names" {
  with_earlier_release(keeps_hash: true, () => {
    dee = log_in("dee")
    expect dee.put("/levels/shove", draft("@$.", "r")).status() == 201
    start(["DESIGNER_NAME=dee2", "DESIGNER_PASSWORD=dee2 password"])
    dee2 = log_in("dee2")

    start(["UPGRADED=1"])
    expect try_password("dee", "dee password").status() == 401
    expect dee.get("/me/records").status() == 401
    expect dee2.get("/levels/shove/design").text_at("solution") == "r"
    expect rows(dee2.get("/levels/shove/solutions"), "by moves") == "dee r"
    expect anonymous().post("/join", "name=dee&password=dee+password", :form).status() == 409

    expect_name_refused("dee", each("dee password", "dee2 password", "her new password"))
    start(["DESIGNER_NAME=", "DESIGNER_PASSWORD="])
    expect try_password("dee", "dee password").status() == 401
    expect dee2.get("/testers").int_at("items.size") == 0
  })
}

test "a second designer is shut out however many members joined before her" {
  with_earlier_release(keeps_hash: false, () => {
    for number in 0..250 { _ = sign_up("player{number}") }
    start(["DESIGNER_NAME=dee2", "DESIGNER_PASSWORD=dee2 password"])
    dee2 = log_in("dee2")
    start(designer_settings + ["UPGRADED=1"])
    expect dee2.get("/me/records").status() == 401
  })
}

type Starts = List<starts_model.Start> where it.size <= 4

test "after any starts, a member has just their latest password, and its sessions" (
  starts: Starts,
) {
  set_time_limit(5m)
  with_server(() => starts_model.compare(["dee"], starts))
}

test "after any starts on data with two designers, only the latest password has their rights" (
  starts: Starts,
) {
  set_time_limit(5m)
  with_earlier_release(keeps_hash: true, () => {
    start(["DESIGNER_NAME=rosalind"])
    start(["UPGRADED=1", "DESIGNER_PASSWORD="])
    starts_model.compare(["dee", "rosalind"], starts)
  })
}
