// What becomes of an invitation when the manager who sent it is removed.
import calls { ExportCall }
import tasks
import server/members
import server/password_reset
import server/rules
import server/saved_state
import server/scenarios { Checkpoint, TestClient, anonymous, checkpoint, consistently, kill, start }
import ../share/roles { Role }
import ./account
import ./main { play }
import ./people
import ./reset
import ./shop { as_manager }
import ./sign_ins { accept, invited, mailed_code, send_invitation, signed_in }
import ./state { database }

with scenarios

// Gives the mailbox of everyone in People, in the order that they were added.
fn listed(manager: TestClient) -> List<Text> {
  manager.send(Server.people.list()).map(person => Text(person.email.cut('@').0))
}

fn removing(id: Str, is_disabled: Bool) -> ExportCall<()> {
  if is_disabled {
    Server.people.set_disabled(id, true)
  } else {
    Server.people.set_role(id, :printer)
  }
}

test "a manager who is disabled or demoted can't come back by inviting another address" {
  is_disabled = each(true, false)
  play(() => {
    (ann, (bo, bo_id)) = (as_manager(), invited("bo", :manager))
    spare = send_invitation(bo, "spare", :manager)
    expect accept(send_invitation(bo, "cy", :printer))
    di = send_invitation(ann, "di", :darkroom)
    kill()
    start([])

    ann.send(removing(bo_id, is_disabled))
    expect not accept(spare)
    expect listed(ann) == ["admin", "bo", "cy", "di"]
    expect signed_in("cy").send(Server.account.my_name()) == "cy" and accept(di)

    // Cy's mail shows that mail is being sent.
    since = checkpoint()
    for name in ["spare", "cy"] {
      anonymous().send(Server.reset.send_link("{name}@example.com"))
    }

    _ = mailed_code("cy", since)
    expect consistently(1m, () => since.outgoing_calls("MAIL").size == 1)

    ann.send(Server.people.set_disabled(bo_id, false))
    ann.send(Server.people.set_role(bo_id, :manager))
    expect not accept(spare)
  })
}

test "an invitation belongs to the manager who last sent it" {
  role = each(Role.printer, Role.manager)
  play(() => {
    (ann, (bo, bo_id)) = (as_manager(), invited("bo", :manager))
    _ = send_invitation(bo, "eve", role)
    eve = send_invitation(ann, "eve", role)
    _ = send_invitation(ann, "flo", role)
    flo = send_invitation(bo, "flo", role)
    ann.send(Server.people.set_disabled(bo_id, true))
    expect accept(eve) and not accept(flo)
  })
}

test "an invitation that's sent just as its sender is removed doesn't outlast them" {
  is_disabled = each(true, false)
  play(() => {
    (ann, (bo, bo_id)) = (as_manager(), invited("bo", :manager))
    (removal, invitation) = simulate(
      only: [],
      () => tasks.all(
        () => ann.post_call(removing(bo_id, is_disabled)),
        () => bo.post_call(Server.people.invite("spare", "spare@example.com", :manager)),
      ),
    )
    expect removal.status() == 200 and listed(ann) == ["admin", "bo"]
    expect invitation.status() is 200 | 401 | 403  // A 500 would mean that a rule had to stop it.
  })
}

test "someone who accepts just as their sender is removed is either in, or refused and gone" {
  play(() => {
    (ann, (bo, bo_id)) = (as_manager(), invited("bo", :manager))
    cy = send_invitation(bo, "cy", :printer)
    (_, is_in) = simulate(
      only: [],
      () => tasks.all(() => ann.send(Server.people.set_disabled(bo_id, true)), () => accept(cy)),
    )
    expect listed(ann).has("cy") == is_in
    if is_in {
      expect signed_in("cy").send(Server.account.my_name()) == "cy"
    }
  })
}

test "a crash never leaves a manager disabled and their invitation waiting, or the reverse" {
  set_time_limit(2m)
  play(() => {
    (ann, (bo, bo_id)) = (as_manager(), invited("bo", :manager))
    spare = send_invitation(bo, "spare", :manager)
    _ = simulate(() => ann.post_call(Server.people.set_disabled(bo_id, true)))
    kill()
    start([])
    is_disabled = ann.send(Server.people.list()).any(it => it.id == bo_id and it.is_disabled)
    expect accept(spare) != is_disabled
  })
}

// Saves an invitation with no sender, as releases used to, and then starts the server.
fn main_with_old_invitation() -> u8 {
  save_old_invitation() catch e { panic("the store has just been made: {e}") }
  main.main()
}

fn save_old_invitation() {
  with saved_state.Store = database.open(state.store_options) {
    database.change(rules.no_caller(), (_, tx) => {
      _ = password_reset.invite(edit tx, "old@example.com", members.allowed_by_app(), database)
    })
  }
}

test "an invitation from before senders were recorded stays, unless it's sent again" {
  is_sent_again = each(false, true)
  scenarios.run(main_with_old_invitation, settings: main.test_settings(), () => {
    var code = mailed_code("old", Checkpoint {})
    (ann, (bo, bo_id)) = (as_manager(), invited("bo", :manager))
    if is_sent_again { code = send_invitation(bo, "old", :printer) }
    ann.send(Server.people.set_disabled(bo_id, true))
    expect accept(code) != is_sent_again
  })
}
