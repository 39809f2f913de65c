// Generated weeks in which managers invite, promote, demote, disable and enable each other. People
// and every mailed link have to agree with a plain list that's written from NOTES.md.
import random { Rng }
import server/scenarios
import ../share/roles { Role }
import ./draws { one_of }
import ./main { play }
import ./people
import ./sign_ins { accept, id_of, invited, send_invitation, signed_in }

with scenarios

test "whatever managers do to accounts, a link only works while its sender is still a manager" (
  seed: u32,
) {
  set_time_limit(5m)
  play(() => {
    var office = Office {}, rng = random.new(seed)
    for name in ["bo", "cy"] {
      _ = invited(name, :manager)
      office.accounts[name] = Account { role: :manager }
    }

    for _ in 0..30 {
      office.take_turn(edit rng)
      office.check_people()
    }

    for (name, code) in copy office.mailed { office.open_link(name, code) }
    office.check_people()
  })
}

// `sender` is none once they've accepted, and `code` is none if they have no link that works.
data Account { role: Role, is_disabled: Bool = false, sender: Text? = none, code: Text? = none }

type Office {
  accounts: Map<Text, Account> =
    Map.of(["admin"], name => (Text(name), Account { role: :manager })),
  mailed: List<(Text, Text)> = [],  // Each invitation's name and code, even if it has ended.
}

fn Office.managers(self) -> List<Text> {
  @accounts.keys().filter(name => {
    @accounts.get(name) is some(Account { role: :manager, is_disabled: false, sender: none, .. })
  })
}

fn Office.take_turn(edit self, edit rng: Rng) {
  actor = one_of(edit rng, @managers())
  name =
    one_of(edit rng, ["admin", "bo", "cy", "di", "eve", "flo", "gil"].filter(it => it != actor))
  role = one_of(edit rng, [Role.printer, Role.darkroom, Role.manager, Role.manager])
  account = copy @accounts.get(name) else return @invite(actor, name, role)
  manager = signed_in(actor)
  id = id_of(manager, name)
  match (rng.below(8), account.sender is not none) {
    (0..=2, true) if not account.is_disabled => @invite(actor, name, role)
    (3, true) => {
      (invitee, code) = one_of(edit rng, @mailed.filter(((to, _)) => to == name))
      @open_link(invitee, code)
    }
    (4, true) => {
      manager.send(Server.people.withdraw(id))
      _ = @accounts.swap_remove(name)
    }
    (0..=2 | 5..=6, _) => {
      manager.send(Server.people.set_role(id, role))
      @accounts[name] = Account { ..account, role }
    }
    else => {
      is_disabled = not account.is_disabled and rng.below(4) > 0
      manager.send(Server.people.set_disabled(id, is_disabled))
      code = if is_disabled { none } else { account.code }
      @accounts[name] = Account { ..account, is_disabled, code }
    }
  }

  managers = @managers()
  @accounts.retain((_, it) => it.sender.map(sender => managers.has(sender)) else true)
}

fn Office.invite(edit self, sender: Str, name: Str, role: Role) {
  code = send_invitation(signed_in(sender), name, role)
  @accounts[name] = Account { role, sender, code }
  @mailed.push((name, code))
}

fn Office.open_link(edit self, name: Str, code: Str) {
  if edit @accounts.get(name) is some(account) and account.code == code {
    expect accept(code)
    account = Account { role: account.role }
  } else {
    expect not accept(code)
  }
}

fn Office.check_people(self) {
  listed = signed_in(@managers()[0])
    .send(Server.people.list())
    .map(it => { "{it.email} {it.role.name} {it.is_disabled} {it.is_invited}" })

  expected = @accounts.map((name, it) => {
    "{name}@example.com {it.role.name} {it.is_disabled} {it.sender is not none}"
  })

  expect listed.sorted() == expected.sorted()
}
