// The owner's login, and that there's only ever one owner.
import server/members
import server/saved_state
import server/scenarios { TestClient, as_user, start }
import ../main
import ../state { database, owner_role }
import ./helpers { add_analyst, log_in, log_in_owner, refusal, with_server }

test "a new password ends the owner's sessions, and leaves analysts' keys working" with scenarios {
  with_server(() => {
    (owner, thief) = (log_in_owner(), log_in_owner())
    ann = add_analyst(owner, "ann", "1")
    change = `{"password":"a long password","new_password":"another long one"}`
    expect ann.post("/password", change).status() == 401
    renewed = as_user("olive").with_login(owner.post("/password", change))
    expect renewed.get("/analysts").status() == 200 and thief.get("/analysts").status() == 401
    expect ann.get("/budget").status() == 200
  })
}

test "once the server is started with a new owner, the old one is shut out" with scenarios {
  with_server(() => {
    olive = log_in_owner()
    start(["OWNER_NAME=bob", "OWNER_PASSWORD=a long password"])
    expect olive.put("/analysts/olive", `{"budget":1000000}`).status() == 401
  })
}

// All that the first release did about owners. It added one for each new name, and disabled nobody.
fn first_release(_: Str) -> u8 {
  {
    with saved_state.Store = database.open() {
      members.add_admin_from_env("OWNER_NAME", "OWNER_PASSWORD", database, role: owner_role)
    }
  } catch e {
    Log.line("{e}")
    return 1
  }

  0
}

// Runs `scene` with the server stopped, on data that the first release was started on with each
// name.
fn with_old_owners(names: [Text], scene: fn()) {
  settings: [Str] = ["DATA=data", "OWNER_PASSWORD=a long password"]
  scenarios.run(main.main, autostart: false, settings, other_programs: first_release, () => {
    for name in names {
      named = "OWNER_NAME={name} OWNER_PASSWORD='a long password'"
      expect scenarios.run_command(named, program: "first").exit_code == 0
    }

    scene()
  })
}

test "on data with two owners, the server doesn't start until it's told which is meant"
    with scenarios {
  with_old_owners(["olive", "pat"], () => {
    refused = scenarios.start_command("PORT=8090")
    expect refused.wait_for_exit(10s) == 2 and refused.stderr().contains("OWNER_NAME")
    for name in ["pat", ""] {
      start(["OWNER_NAME={name}"])
      expect log_in("pat").status() == 200 and refusal(log_in("olive")) == "403 shut_out"
    }
  })
}

type Person = olive | bob | cleo
type Start = naming(Person, with_password: Bool) | naming_nobody
type Starts = List<Start> where it.size <= 5

test "only the owner who was last named can log in or use a session" (starts: Starts)
    with scenarios {
  with_server(() => {
    var owner = Person.olive
    var has_account = Set.of([owner])
    var sessions: List<(Person, TestClient)> = [(owner, log_in_owner())]
    ann = add_analyst(sessions[0].1, "ann", "1")
    for next in starts {
      match next {
        :naming(person, with_password) => {
          password = if with_password { "a long password" } else { "" }
          start(["OWNER_NAME={person.name}", "OWNER_PASSWORD={password}"])
          owner = person
          if with_password { has_account.add(person) }
        }
        :naming_nobody => start(["OWNER_NAME="])
      }

      for (person, session) in sessions {
        if person != owner { expect session.get("/analysts").status() == 401 }
      }

      for person in Person.all {
        reply = log_in(person.name)
        expect (reply.status() == 200) == (person == owner and has_account.has(person))
        if reply.status() == 200 {
          session = as_user(person.name).with_login(reply)
          expect session.get("/analysts").text_at("analysts.0.name") == "ann"
          sessions.push((person, session))
        }
      }

      expect ann.get("/budget").status() == 200
    }
  })
}

type OldOwners = List<Person> where 1 <= it.size <= 4

test "whatever owners the data has, a server that starts has just one" (
  old_owners: OldOwners,
  starts: Starts,
) with scenarios {
  with_old_owners(old_owners.map(person => Text(person.name)), () => {
    var has_account = Set.of(old_owners), could_be_meant = Set.of(old_owners)
    for next in starts {
      var named = "OWNER_NAME="
      if next is :naming(person, with_password) {
        password = if with_password { "a long password" } else { "" }
        named = "OWNER_NAME={person.name} OWNER_PASSWORD='{password}'"
        could_be_meant = Set.of([person])
        if with_password { has_account.add(person) }
      }

      server = scenarios.start_command("PORT=8090 {named}")
      if server.wait_for_exit(10s) is some(code) {
        expect code == 2 and could_be_meant.size > 1
        continue
      }

      owners = Person.all.filter(person => log_in(person.name).status() == 200)
      expect owners.size <= 1 and Set.of(owners) == could_be_meant.intersection(has_account)
      server.signal(:term)
      expect server.wait_for_exit(30s) == 0
    }
  })
}
