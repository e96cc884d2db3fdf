import json
import server/scenarios { Reply, anonymous, as_user, checkpoint, kill, start }
import ./helpers { enter, sign_up, with_server }
import ./main

const right_code = "ashfall-crew-2027"
const wrong_code = "ashfall-crew-2026"

fn restart_with(code: Str) {
  kill()
  start(["JOIN_CODE={code}"])
}

fn is_refused(reply: Reply) -> Bool {
  reply.status() == 403 and reply.text_at("error") == "bad_code"
}

test "with a join code set, only someone who has it can sign up" with scenarios {
  is_form = each(true, false)
  with_server(() => {
    sue = sign_up("sue")
    since = checkpoint()
    restart_with(right_code)
    expect sue.get("/productions").status() == 200 and enter("/login", "sue").status() == 200

    refusal = enter("/join", "eve", none, is_form)
    codes: List<Str?> = [
      none,
      wrong_code,
      "",
      "ashfall-crew-202",
      "ashfall-crew-2027 ",
      "ASHFALL-CREW-2027",
    ]
    for code in codes {
      for name in ["eve", "sue"] {
        reply = enter("/join", name, code, is_form)
        expect is_refused(reply) and reply.body == refusal.body
      }
    }

    expect enter("/login", "eve").status() == 401
    taken = enter("/join", "sue", right_code, is_form)
    joined = enter("/join", "eve", right_code, is_form)
    expect taken.status() == 409
    expect as_user("eve").with_login(joined).get("/productions").status() == 200
    expect not [refusal, taken, joined].any(reply => reply.contains(right_code))
    expect since.places_reached("ashfall-crew").is_empty()
    expect scenarios.count_writes_containing(right_code) == 0
  })
}

test "a code that can't be read is wrong, and is refused before the rest of the request"
    with scenarios {
  with_server(() => {
    restart_with(right_code)
    for code in ["null", "true", "2027", "[]", `["ashfall-crew-2027"]`, `"\u0000"`] {
      body =
        json.object().put("name", "eve").put("password", "eve password").raw("code", code).finish()
      expect is_refused(anonymous().post("/join", body))
    }

    for body in ["", "[]", `{}`, `{"name":`] { expect is_refused(anonymous().post("/join", body)) }
  })
}

test "a name with an @ is only refused once the code has passed" with scenarios {
  with_server(() => {
    restart_with(right_code)
    expect is_refused(enter("/join", "eve@studio.com", wrong_code))
    expect enter("/join", "eve@studio.com", right_code).status() == 400
  })
}

test "a repeat of a sign-up needs the code too" with scenarios {
  with_server(() => {
    restart_with(right_code)
    eve = anonymous().with_header("idempotency-key", "k")
    form = "name=eve&password=eve+password"
    expect eve.post("/join", "{form}&code={right_code}", :form).contains("token")
    expect is_refused(eve.post("/join", form, :form))
  })
}

test "a new code ends the old one, and leaves accounts and tokens alone" with scenarios {
  with_server(() => {
    restart_with(right_code)
    eve = as_user("eve").with_login(enter("/join", "eve", right_code))
    new_code = " ash & fall=+é%2"  // 16 characters, some of which a form has to escape
    restart_with(new_code)
    expect eve.get("/productions").status() == 200 and enter("/login", "eve").status() == 200
    expect is_refused(enter("/join", "zed", right_code))
    expect enter("/join", "zed", new_code, is_form: each(true, false)).contains("token")
  })
}

// test/empty_code.stet tries an empty one.
test "the service won't start with a code of 15 characters" with scenarios {
  code = each("ashfall-crew-20", "ashfall-créw-20")
  scenarios.run(main.main, autostart: false, settings: ["JOIN_CODE={code}"], () => {
    ended = scenarios.run_command("")
    expect ended.exit_code == 2 and ended.stderr.contains("JOIN_CODE")
    expect not ended.stderr.contains("ashfall")
  })
}

test "without the setting, a sign-up needs no code, and any that's sent is ignored" with scenarios {
  with_server(() => {
    expect enter("/join", "sue").contains("token")
    expect enter("/join", "eve", wrong_code).contains("token")
  })
}
